// How the model's terms change as samples are added, merged or put side by side.
part of model

pub spec fn without_gaps(loads: [Int]) -> [Int] { loads.filter(load => load != gap) }

pub proof fn gaps_add_nothing(loads: [Int], measure: Measure) {
  require worth(gap, measure) == 0

  about total(without_gaps(loads), measure)
  claim total(without_gaps(loads), measure) == total(loads, measure)
}

pub spec fn is_rising(points: [Point]) -> Bool {
  every j in 0..points.size {
    every i in 0..j { points[i].at < points[j].at }
  }
}

pub spec fn has_no_gaps(points: [Point]) -> Bool {
  every point in points { point.load != gap }
}

// The first list has the highest of the points at each instant, in order. It may have gaps too.
pub spec fn merges(merged: [Point], points: [Point]) -> Bool {
  opaque
  is_rising(merged) and every at: Moment { highest(merged, at) == highest(points, at) }
}

proof fn highest_of_both(a: [Point], b: [Point], at: Moment) {
  about highest(a + b, at)
  claim highest(a + b, at) == max(highest(a, at), highest(b, at))
}

proof fn highest_is_only(points: [Point], index: Int) {
  require is_rising(points), 0 <= index < points.size
  claim highest(points, points[index].at) == points[index].load
}

proof fn highest_of_some(points: [Point], keep: fn(Moment) -> Bool, at: Moment) {
  claim highest(points.filter(point => keep(point.at)), at)
    == if keep(at) { highest(points, at) } else { gap }
}

proof fn readings_merge(points: [Point]) {
  claim merges(readings_of(points), points) and has_no_gaps(readings_of(points))

  if points.last() is some(last) {
    rest = points[..points.size - 1]
    readings_merge(rest)
    others = readings_of(rest)
    earlier = others.filter(other => other.at < last.at)
    later = others.filter(other => other.at > last.at)
    prove is_rising(earlier) and is_rising(later)
    prove is_rising(readings_of(points))
    prove every at: Moment { highest(readings_of(points), at) == highest(points, at) } by {
      highest_of_some(others, it => it < last.at, at)
      highest_of_some(others, it => it > last.at, at)
      prove highest(others, at) == highest(rest, at)
    }
  }
}

// Only one list of readings merges some points.
pub proof fn readings_are(readings: [Point], points: [Point]) {
  require merges(readings, points), has_no_gaps(readings)
  claim readings_of(points) == readings

  readings_merge(points)
  has_all_of(readings, readings_of(points))
  has_all_of(readings_of(points), readings)
  same_members_sorted(readings, readings_of(points), (a, b) => a.at < b.at)
}

proof fn has_all_of(a: [Point], b: [Point]) {
  require is_rising(b), has_no_gaps(b), every at: Moment { highest(a, at) == highest(b, at) }
  claim every index in 0..b.size { a.has(b[index]) } by { highest_is_only(b, index) }
}

proof fn peak_is_kept(readings: [Point], points: [Point], peak: Amount) {
  require merges(readings, points), is_peak(peak, loads_of(readings))
  claim is_peak(peak, loads_of(points))

  prove every point in points { point.load <= peak } by {
    prove point.load <= highest(points, point.at) == highest(readings, point.at)
  }

  if peak > 0 and loads_of(readings).find(peak) is some(index) {
    highest_is_only(readings, index)
    prove highest(points, readings[index].at) == peak
  }
}

proof fn readings_are_recorded(points: [Point]) {
  claim readings_of(points).size <= points.count(point => point.load != gap)
}

proof fn covers_an_interval_each(readings: [Point], interval: Interval) {
  claim covered(readings, interval) <= readings.size * interval.micros()
}
