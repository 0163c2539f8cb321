// How the model's terms change as samples are added, merged or put side by side.
part of model

pub spec fn without_blanks(loads: [Int]) -> [Int] { loads.filter(load => load != blank) }

pub proof fn blanks_add_nothing(loads: [Int], measure: Measure) {
  require worth(blank, measure) == 0

  about total(without_blanks(loads), measure)
  claim total(without_blanks(loads), measure) == total(loads, measure)
}

pub spec fn is_rising(points: [Point]) -> Bool {
  every j in 0..points.size {
    every i in 0..j { points[i].at < points[j].at }
  }
}

pub spec fn has_no_blanks(points: [Point]) -> Bool {
  every point in points { point.load != blank }
}

// The first list has the highest of the points at each instant, in order. It may have blanks too.
pub spec fn merges(merged: [Point], points: [Point]) -> Bool {
  opaque
  is_rising(merged) and every at: Moment { highest(merged, at) == highest(points, at) }
}

proof fn highest_of_both(a: [Point], b: [Point], at: Moment) {
  about highest(a + b, at)
  claim highest(a + b, at) == max(highest(a, at), highest(b, at))
}

proof fn highest_of_some(points: [Point], keep: fn(Moment) -> Bool, at: Moment) {
  claim highest(points.filter(point => keep(point.at)), at)
    == if keep(at) { highest(points, at) } else { blank }
}

proof fn events_merge(points: [Point]) {
  claim merges(events_of(points), points) and has_no_blanks(events_of(points))

  if points.last() is some(last) {
    rest = points[..points.size - 1]
    events_merge(rest)
    others = events_of(rest)
    earlier = others.filter(other => other.at < last.at)
    later = others.filter(other => other.at > last.at)
    prove is_rising(earlier) and is_rising(later)
    prove is_rising(events_of(points))
    prove every at: Moment { highest(events_of(points), at) == highest(points, at) } by {
      highest_of_some(others, it => it < last.at, at)
      highest_of_some(others, it => it > last.at, at)
      prove highest(others, at) == highest(rest, at)
    }
  }
}

// Only one list of events merges some points.
pub proof fn events_are(events: [Point], points: [Point]) {
  require merges(events, points), has_no_blanks(events)
  claim events_of(points) == events

  events_merge(points)
  same_members_sorted(events, events_of(points), (a, b) => a.at < b.at)
}

proof fn peak_is_kept(events: [Point], points: [Point], peak: Amount) {
  require merges(events, points), is_peak(peak, loads_of(events))
  claim is_peak(peak, loads_of(points))

  prove every point in points { point.load <= peak } by {
    prove point.load <= highest(points, point.at) == highest(events, point.at)
  }
}

spec fn is_latest_load(found: Moment?, points: [Point]) -> Bool {
  every point in points {
    point.load <= nan or (found is some(last) and point.at <= last)
  } and (found is not some(last) or any point in points { point.at == last and point.load > nan })
}

proof fn last_reading_is_kept(events: [Point], points: [Point]) {
  require merges(events, points)
  claim is_latest_load(last_reading(events), points)
}

proof fn readings_are_recorded(points: [Point]) {
  claim total(loads_of(events_of(points)), :count(nan)) <= points.count(point => point.load > nan)

  if points.last() is some(last) {
    rest = points[..points.size - 1]
    readings_are_recorded(rest)
    events_merge(rest)
    instant_is_left_out(events_of(rest), last.at)
    prove highest(events_of(rest), last.at) == highest(rest, last.at)
  }
}

proof fn instant_is_left_out(points: [Point], at: Moment) {
  claim total(loads_of(points.filter(point => point.at < at)), :count(nan))
      + total(loads_of(points.filter(point => point.at > at)), :count(nan))
      + worth(highest(points, at), :count(nan))
    <= total(loads_of(points), :count(nan))

  if points.size > 0 { instant_is_left_out(points[..points.size - 1], at) }
}

proof fn covers_an_interval_each(end: Int, events: [Point], interval: Interval) {
  claim time_until(end, events, nan, interval)
    <= total(loads_of(events), :count(nan)) * interval.micros()

  if events.last() is some(last) {
    covers_an_interval_each(last.at.micros(), events[..events.size - 1], interval)
  }
}

pub spec fn recorded(points: [Point]) -> [Point] { points.filter(point => point.load != blank) }

pub spec fn are_on(day: Int, points: [Point]) -> Bool {
  every point in points { history.day_of(point.at) == day }
}

pub proof fn covers_some_time(end: Int, events: [Point], limit: Int, interval: Interval) {
  require is_rising(events), are_before(end, events)
  claim time_until(end, events, limit, interval) >= total(loads_of(events), :count(limit))

  if events.last() is some(last) {
    covers_some_time(last.at.micros(), events[..events.size - 1], limit, interval)
  }
}

pub proof fn time_of_both(end: Int, a: [Point], b: [Point], limit: Int, interval: Interval) {
  require b.size > 0
  claim time_until(end, a + b, limit, interval)
    == time_until(b[0].at.micros(), a, limit, interval) + time_until(end, b, limit, interval)

  if b.size > 1 {
    time_of_both(b[b.size - 1].at.micros(), a, b[..b.size - 1], limit, interval)
  }
}

pub proof fn same_count_is_same_time(
  end: Int,
  events: [Point],
  low: Int,
  high: Int,
  interval: Interval,
) {
  require low <= high

  spec loads = loads_of(events)
  claim total(loads, :count(high)) <= total(loads, :count(low))
  claim if total(loads, :count(high)) == total(loads, :count(low)) {
    time_until(end, events, high, interval) == time_until(end, events, low, interval)
  }

  if events.last() is some(last) {
    same_count_is_same_time(last.at.micros(), events[..events.size - 1], low, high, interval)
  }
}

pub proof fn total_of_both(a: [Point], b: [Point], measure: Measure) {
  about total(loads_of(a + b), measure)
  claim total(loads_of(a + b), measure) == total(loads_of(a), measure) + total(loads_of(b), measure)
}

pub proof fn total_on_both(day: Int, a: [Point], b: [Point], measure: Measure) {
  about total_on(day, a + b, measure)
  claim total_on(day, a + b, measure) == total_on(day, a, measure) + total_on(day, b, measure)
}

pub proof fn total_on_one_day(day: Int, only: Int, points: [Point], measure: Measure) {
  require are_on(only, points)
  claim total_on(day, points, measure)
    == if day == only { total(loads_of(points), measure) } else { 0 }
}

// With nothing above one limit, there's nothing above a higher one.
pub proof fn none_above_on(day: Int, points: [Point], low: Int, limit: Int) {
  require low <= limit,
    total_on(day, points, :count(low)) == 0 or total(loads_of(points), :count(low)) == 0
  claim total_on(day, points, :count(limit)) == 0 and total_on(day, points, :excess(limit)) == 0
}

pub proof fn excess_needs_overloads(loads: [Int], limit: Int) {
  claim (total(loads, :excess(limit)) > 0) == (total(loads, :count(limit)) > 0)
}

pub proof fn order_is_ignored(a: [Point], b: [Point], measure: Measure) {
  require is_permutation(a, b)
  claim total(loads_of(a), measure) == total(loads_of(b), measure)
  claim every day: time.DayNumber { total_on(day, a, measure) == total_on(day, b, measure) }
}

// Each item is the sum of the two lists' items, where they have any.
pub spec fn is_sum(sums: [Int], a: [Int], b: [Int]) -> Bool {
  sums.size == max(a.size, b.size)
    and every rung, sum in sums { sum == (a.get(rung) else 0) + (b.get(rung) else 0) }
}

pub proof fn counts_add_up(
  sums: [Int],
  a: [Int],
  b: [Int],
  a_points: [Point],
  b_points: [Point],
  limits: [Amount],
) {
  require is_sum(sums, a, b),
    are_counts(a, loads_of(a_points), limits),
    are_counts(b, loads_of(b_points), limits)
  claim are_counts(sums, loads_of(a_points + b_points), limits)
}

pub proof fn peaks_add_up(a_peak: Amount, b_peak: Amount, a: [Point], b: [Point]) {
  require is_peak(a_peak, loads_of(a)), is_peak(b_peak, loads_of(b))
  claim is_peak(max(a_peak, b_peak), loads_of(a + b))
}

pub spec fn are_before(end: Int, points: [Point]) -> Bool {
  every point in points { point.at.micros() < end }
}

pub proof fn nothing_merges() { claim merges([], []) }

pub proof fn merged_points_rise(merged: [Point], points: [Point]) {
  require merges(merged, points)
  claim is_rising(merged)
}

pub proof fn merges_both(a: [Point], a_points: [Point], b: [Point], b_points: [Point]) {
  require merges(a, a_points), merges(b, b_points)
  require a.is_empty() or b.is_empty() or a[a.size - 1].at < b[0].at
  claim merges(a + b, a_points + b_points)
}

pub proof fn merges_later(merged: [Point], points: [Point], point: Point) {
  require merges(merged, points), are_before(point.at.micros(), merged)
  claim merges(merged + [point], points + [point])
  claim point.load != blank or merges(merged + [point], points)
}

// The last point's load is raised to this one, if that's higher.
pub spec fn raised(points: [Point], load: Value) -> [Point] {
  require points.size > 0

  last = points[points.size - 1]
  points[..points.size - 1] + [Point { at: last.at, load: max(last.load, load) }]
}

pub proof fn merges_repeats(merged: [Point], points: [Point], repeats: [Point]) {
  require merges(merged, points), merged.size > 0

  spec at = merged[merged.size - 1].at

  require every repeat in repeats { repeat.at == at }

  claim merges(raised(merged, highest(repeats, at)), points + repeats)
}

pub proof fn merges_without_blanks(a: [Point], b: [Point], points: [Point]) {
  require merges(a + b, points)
  claim merges(a + recorded(b), points)
}

pub proof fn samples_may_be_reordered(history: History, a: [Sample], b: [Sample], method: Method) {
  require is_true_to(history, a, method), is_permutation(a, b)
  claim is_true_to(history, b, method)

  prove every resource: Resource {
    events_of(points_of(a, resource)) == events_of(points_of(b, resource))
  } by {
    points_may_be_reordered(points_of(a, resource), points_of(b, resource))
  }
}

proof fn points_may_be_reordered(a: [Point], b: [Point]) {
  require is_permutation(a, b)
  claim events_of(a) == events_of(b)

  events_merge(a)
  events_are(events_of(a), b)
}

// The loads are the points', filled up with blanks.
pub spec fn is_run_of(loads: [Value], points: [Point]) -> Bool {
  points.size <= loads.size and every at, load in loads {
    load == if at < points.size { points[at].load } else { blank }
  }
}

pub proof fn run_has_the_events(loads: [Value], points: [Point]) {
  require is_run_of(loads, points)
  claim without_blanks(loads) == loads_of(recorded(points))

  if loads.size > 0 {
    run_has_the_events(loads[..loads.size - 1], points[..min(points.size, loads.size - 1)])
  }
}

// This leaves out the events from `end` on.
spec fn time_before(end: Int, events: [Point], limit: Int, interval: Interval) -> Int {
  if events.last() is some(last) and last.at.micros() >= end {
    return time_before(end, events[..events.size - 1], limit, interval)
  }

  time_until(end, events, limit, interval)
}

proof fn one_micro_passes(end: Int, events: [Point], limit: Int, interval: Interval) {
  require is_rising(events), limit >= nan
  claim time_before(end + 1, events, limit, interval)
    == time_before(end, events, limit, interval)
      + worth(load_at(end, events, interval), :count(limit))

  if events.last() is some(last) {
    rest = events[..events.size - 1]
    one_micro_passes(end, rest, limit, interval)
  }
}

proof fn micros_add_up(end: Int, events: [Point], limit: Int, interval: Interval) {
  require is_rising(events), limit >= nan, end >= -end_of_time
  decreases end + end_of_time
  claim time_before(end, events, limit, interval) == micros_above(end, events, limit, interval)

  if end > -end_of_time {
    micros_add_up(end - 1, events, limit, interval)
    one_micro_passes(end - 1, events, limit, interval)
  }
}

proof fn same_load_has_same_micros(
  end: Int,
  a: [Point],
  b: [Point],
  limit: Int,
  interval: Interval,
) {
  require are_same_load(a, b, interval), end <= end_of_time
  decreases end + end_of_time
  claim micros_above(end, a, limit, interval) == micros_above(end, b, limit, interval)

  if end > -end_of_time { same_load_has_same_micros(end - 1, a, b, limit, interval) }
}

pub proof fn same_load_has_same_time(
  a_points: [Point],
  b_points: [Point],
  limit: Int,
  interval: Interval,
) {
  spec (a, b) = (events_of(a_points), events_of(b_points))

  require are_same_load(a, b, interval), limit >= nan

  claim time_above(a, limit, interval) == time_above(b, limit, interval)
  claim (total(loads_of(a), :count(limit)) == 0) == (total(loads_of(b), :count(limit)) == 0)

  // Each time is a count of microseconds, and the two counts agree at every one.
  time_is_what_readings_stand_for(a_points, limit, interval)
  time_is_what_readings_stand_for(b_points, limit, interval)
  same_load_has_same_micros(end_of_time, a, b, limit, interval)

  // Every reading stands for some time, so there's none above the limit if that time is 0.
  events_merge(a_points)
  events_merge(b_points)
  covers_some_time(end_of_time, a, limit, interval)
  covers_some_time(end_of_time, b, limit, interval)
}
