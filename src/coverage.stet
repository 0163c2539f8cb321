// Weighs readings by time. Each one stands until the next or a NaN, and for one interval at most.
part proofs/coverage

import cpu/simd512
import ./amounts { Amount, Reading, blank, nan }
import ./columns { Loads, run_size }
import ./history { Interval, add_counts }
import ./model {
  Plan, Point, are_times, end_of_time, is_run_of, loads_of, recorded, time_above, time_until, total,
}
import ./overload { Run }

// When the first and the last of some readings were taken. Either may be a NaN.
pub data Ends { first: Moment, last: Moment, last_load: Reading }

// The microseconds that some readings of one resource stand for. The last one has a whole interval,
// until a later one cuts it short.
pub data Coverage {
  ends: Ends? = none,
  micros: Int = 0,
  tight: List<Int> = [],  // for each rung, those of the readings above its comfortable load
}

pub spec fn covers(coverage: Coverage, readings: [Point], plan: Plan) -> Bool {
  are_ends(coverage.ends, readings) and coverage.lasts_until(end_of_time, readings, plan)
}

// The later readings come after these.
pub inline fn Coverage.append(
  edit self,
  later: Coverage,
  comfortable: [Amount],
  interval: Interval,
  readings: ProofOnly<List<Point>>,
  later_readings: ProofOnly<List<Point>>,
  plan: ProofOnly<Plan>,
) {
  proved require covers(self, readings, plan), covers(later, later_readings, plan)
  proved require comfortable == plan.ladder.comfortable, interval == plan.interval
  claim covers(self, readings + later_readings, plan)

  next = later.ends else return
  if @ends is some(ends) and next.first - ends.last < interval {
    overlap = interval.micros() - (next.first.micros() - ends.last.micros())
    if ends.last_load != nan { @micros -= overlap }
    for rung in 0..@tight.size {
      if ends.last_load > comfortable[rung] { @tight[rung] -= overlap }
    }
  }

  @ends = Ends { ..next, first: @ends?.first else next.first }
  @micros += later.micros
  add_counts(edit @tight, later.tight)
}

// The instants of a run, in order.
pub type Timeline {
  pub readonly times: [Moment],
  pub readonly interval: Interval,
  are_apart: Bool,  // whether each reading stands for a whole interval
}
  claim not @are_apart or are_apart(@times, @interval)

pub fn Timeline.of(times: [Moment], interval: Interval) -> Timeline {
  claim result.times == times and result.interval == interval

  Timeline {
    times,
    interval,
    are_apart: every at in 1..times.size { times[at] - times[at - 1] >= interval },
  }
}

// There is a point at each instant.
pub spec fn Timeline.has(self, points: [Point]) -> Bool {
  points.size == @times.size and every instant, point in points { point.at == @times[instant] }
}

// The run has the tallies of these loads, which are at the timeline's instants.
pub inline fn Timeline.coverage(
  self,
  loads: Loads,
  run: Run,
  comfortable: [Amount],
  points: ProofOnly<List<Point>>,
  plan: ProofOnly<Plan>,
) -> Coverage {
  proved require @has(points), is_run_of(loads, points)
  proved require run.is_tally_of(loads_of(recorded(points)), plan.ladder, plan.level)
  proved require comfortable == plan.ladder.comfortable, @interval == plan.interval
  claim covers(result, recorded(points), plan)

  first = loads[..@times.size].find_where(load => load != blank) else return Coverage {}
  last = loads[..@times.size].find_last_where(load => load != blank) else panic("there's a first")
  ends = Ends { first: @times[first], last: @times[last], last_load: loads[last] }
  if @are_apart {
    each = @interval.micros()
    return Coverage {
      ends,
      micros: each * run.readings,
      tight: run.tight.map(count => each * count),
    }
  }

  spans = @spans(loads)
  micros = weigh(loads, spans, nan)
  var tight = List.filled(run.tight.size, 0), count = run.readings, time = micros
  for rung, above in run.tight {
    // With as many readings above it as the rung before, it has the same ones.
    if above != count {
      (count, time) = (above, weigh(loads, spans, comfortable[rung]))
    }

    tight[rung] = time
  }

  Coverage { ends, micros, tight }
}

// With this limit, a run's spans can be added up in vectors, with no guard.
type Span = Int where 0 <= it <= 86_400_000_000

// The microseconds that a reading at each instant stands for.
inline fn Timeline.spans(self, loads: Loads) -> [Span; run_size] {
  require @times.size <= run_size

  var spans: [Span; run_size] = [0; run_size], next = end_of_time
  for instant, at in reverse @times {
    spans[instant] = min(next - at.micros(), @interval.micros())
    if loads[instant] != blank { next = at.micros() }
  }

  spans
}

// The microseconds that the loads above the limit stand for.
simd fn weigh(loads: Loads, spans: [Span; run_size], limit: Reading) -> Int {
  simd512.enable()
  var micros = 0
  for instant in 0..run_size {
    micros += if loads[instant] > limit { spans[instant] } else { 0 }
  }

  micros
}
