// Weighs readings by time. Each one stands until the next or a NaN, and for one interval at most.
part proofs/coverage

import cpu/simd512
import ./amounts { Amount, Value, blank, nan }
import ./sorted_run { Loads, run_size }
import ./history { Interval, add_counts }
import ./model {
  Plan, Point, are_times, end_of_time, is_run_of, loads_of, recorded, time_above, time_until, total,
}
import ./overload { Run }

// When the first and the last of some events were. An event is a reading or a NaN.
pub data Ends { first_event: Moment, last_event: Moment, last_value: Value }

// The microseconds that the readings among one resource's events stand for. A reading at the end
// has a whole interval, until a later event cuts it short.
pub data Coverage {
  ends: Ends? = none,
  last_reading: Moment? = none,  // earlier than the last event, if that's a NaN
  micros: Int = 0,
  tight: List<Int> = [],  // for each rung, those of the readings above its comfortable load
}

pub spec fn covers(coverage: Coverage, events: [Point], plan: Plan) -> Bool {
  are_ends(coverage.ends, events)
    and coverage.last_reading == model.last_reading(events)
    and coverage.lasts_until(end_of_time, events, plan)
}

// The later events come after these.
pub inline fn Coverage.append(
  edit self,
  later: Coverage,
  comfortable: [Amount],
  interval: Interval,
  events: ProofOnly<List<Point>>,
  later_events: ProofOnly<List<Point>>,
  plan: ProofOnly<Plan>,
) {
  proved require covers(self, events, plan), covers(later, later_events, plan)
  proved require comfortable == plan.ladder.comfortable, interval == plan.interval
  claim covers(self, events + later_events, plan)

  next = later.ends else return
  spec before = self
  if @ends is some(ends) and next.first_event - ends.last_event < interval {
    overlap = interval.micros() - (next.first_event.micros() - ends.last_event.micros())
    if ends.last_value > nan { @micros -= overlap }
    for rung in 0..@tight.size {
      // The overlap has been taken off each earlier rung on which the last event was tight.
      invariant @tight.size == before.tight.size and every at, time in @tight {
        time
          == before.tight[at]
            - if at < rung and ends.last_value > comfortable[at] { overlap } else { 0 }
      }

      if ends.last_value > comfortable[rung] { @tight[rung] -= overlap }
    }
  }

  // The last event now ends where the later ones start.
  prove @lasts_until(next.first_event.micros(), events, plan)
  spec shortened = self
  @ends = Ends { ..next, first_event: @ends?.first_event else next.first_event }
  @last_reading = later.last_reading else @last_reading
  @micros += later.micros
  add_counts(edit @tight, later.tight)
  proof times_add_up(self, shortened, later, events, later_events, plan)
}

// With this limit, a run's spans can be added up in vectors, with no guard.
type Span = Int where 0 <= it <= 86_400_000_000

// The microseconds that a reading at each instant of a run stands for.
type Spans = [Span; run_size]

// The instants of a run, in order.
pub type Timeline {
  pub readonly times: [Moment],
  pub readonly interval: Interval,
  spans: Spans,     // if no value is blank
  are_apart: Bool,  // whether those are all whole intervals
}
  claim @times.size <= run_size and every instant in 0..@times.size {
    @spans[instant] == span_between(@times, instant, instant + 1, @interval)
      and (not @are_apart or @spans[instant] == @interval.micros())
  }

pub simd fn Timeline.of(times: [Moment], interval: Interval) -> Timeline {
  require times.size <= run_size
  claim result.times == times and result.interval == interval

  var spans: Spans = [interval.micros(); run_size]
  for next in 1..times.size {
    spans[next - 1] = span_between(times, next - 1, next, interval)
  }

  Timeline { times, interval, spans, are_apart: spans.all(span => span == interval.micros()) }
}

// The next event's instant is past the end if there's none.
inline fn span_between(times: [Moment], instant: Size, next: Size, interval: Interval) -> Int {
  require instant < times.size

  if next >= times.size { return interval.micros() }
  min(times[next].micros() - times[instant].micros(), interval.micros())
}

// There is a point at each instant.
pub spec fn Timeline.has(self, points: [Point]) -> Bool {
  points.size == @times.size and every instant, point in points { point.at == @times[instant] }
}

// The run has the tallies of these loads, which are at the timeline's instants.
pub inline fn Timeline.coverage(
  self,
  loads: Loads,
  run: Run,
  comfortable: [Amount],
  points: ProofOnly<List<Point>>,
  plan: ProofOnly<Plan>,
) -> Coverage {
  proved require @has(points), is_run_of(loads, points)
  proved require run.is_tally_of(loads_of(recorded(points)), plan.ladder, plan.level)
  proved require comfortable == plan.ladder.comfortable, @interval == plan.interval
  claim covers(result, recorded(points), plan)

  spec events = recorded(points)
  first = loads[..@times.size].find_where(load => load != blank) else return Coverage {}
  last = loads[..@times.size].find_last_where(load => load != blank) else panic("there's a first")
  ends = Ends { first_event: @times[first], last_event: @times[last], last_value: loads[last] }
  proof ends_are_found(points, first, last)
  prove are_ends(ends, events)

  last_loaded = loads[..@times.size].find_last_where(load => load > nan)
  last_reading = last_loaded.map(instant => @times[instant])
  proof last_reading_is_found(points, last_loaded else -1)
  prove last_reading == model.last_reading(events)
  if @are_apart {
    proof whole_intervals_are_counted(self, points)
    each = @interval.micros()
    return Coverage {
      ends,
      last_reading,
      micros: each * run.readings,
      tight: run.tight.map(count => each * count),
    }
  }

  spans = @spans_of(loads)
  micros = weigh(loads, spans, nan)
  var tight = List.filled(run.tight.size, 0), count = run.readings, time = micros
  proof spans_are_weighed(self, loads, spans, points)
  spec var limit = nan
  for rung, above in run.tight {
    invariant tight.size == run.tight.size
      and every at in 0..rung { tight[at] == time_above(events, comfortable[at], @interval) }

    invariant limit == (if rung == 0 { nan } else { comfortable[rung - 1] })
    invariant count == total(loads_of(events), :count(limit))
      and time == time_above(events, limit, @interval)

    // With as many readings above it as the rung before, it has the same ones.
    if above != count {
      (count, time) = (above, weigh(loads, spans, comfortable[rung]))
    }

    proof model.same_count_is_same_time(end_of_time, events, limit, comfortable[rung], @interval)
    spec limit = comfortable[rung]
    tight[rung] = time
  }

  Coverage { ends, last_reading, micros, tight }
}

// A reading that's followed by blanks stands until the first one that isn't.
inline fn Timeline.spans_of(self, loads: Loads) -> Spans {
  claim @are_spans_up_to(result, loads, @times.size)

  var spans = @spans, next: Size = 0
  size = @times.size
  while loads[next..size].find_where(load => load == blank) is some(offset) {
    invariant next <= size and @are_spans_up_to(spans, loads, next)
    invariant every instant in next..size { spans[instant] == @spans[instant] }

    hole = next + offset
    next = hole + (loads[hole..size].find_where(load => load != blank) else (size - hole))
    proof blanks_are_passed(loads, hole, next, size)
    if hole > 0 {
      spans[hole - 1] = span_between(@times, hole - 1, next, @interval)
    }
  }

  spans
}

// The microseconds that the loads above the limit stand for.
simd fn weigh(loads: Loads, spans: Spans, limit: Value) -> Int {
  claim result == weight(loads, spans, limit, run_size)

  simd512.enable()
  var micros = 0
  for instant in 0..run_size {
    micros += if loads[instant] > limit { spans[instant] } else { 0 }
  }

  micros
}
