// Why a run's spans add up to the time that its readings stand for, and why runs can be joined.
part of coverage

spec fn are_ends(ends: Ends?, events: [Point]) -> Bool {
  found = ends else return events.is_empty()
  events.size > 0
    and found.first_event == events[0].at
    and found.last_event == events[events.size - 1].at
    and found.last_value == events[events.size - 1].load
}

// The times are right if the last event is cut short at `end`.
spec fn Coverage.lasts_until(self, end: Int, events: [Point], plan: Plan) -> Bool {
  @micros == time_until(end, events, nan, plan.interval) and are_times(@tight, end, events, plan)
}

proof fn times_add_up(
  both: Coverage,
  earlier: Coverage,
  later: Coverage,
  a: [Point],
  b: [Point],
  plan: Plan,
) {
  require b.size > 0,
    earlier.lasts_until(b[0].at.micros(), a, plan),
    later.lasts_until(end_of_time, b, plan)
  require both.micros == earlier.micros + later.micros,
    model.is_sum(both.tight, earlier.tight, later.tight)
  claim both.lasts_until(end_of_time, a + b, plan)

  model.time_of_both(end_of_time, a, b, nan, plan.interval)
}

proof fn ends_are_found(points: [Point], first: Int, last: Int) {
  require 0 <= first <= last < points.size, points[first].load != blank, points[last].load != blank
  require every at, point in points { first <= at <= last or point.load == blank }
  claim recorded(points).first() == points[first] and recorded(points).last() == points[last]
}

// `last` is the position of the last load, or -1 if there's none.
proof fn last_reading_is_found(points: [Point], last: Int) {
  require -1 <= last < points.size, last == -1 or points[last].load > nan
  require every at, point in points { at <= last or point.load <= nan }
  claim model.last_reading(recorded(points)) == points.get(last)?.at

  if last < points.size - 1 { last_reading_is_found(points[..points.size - 1], last) }
}

// The first instant from this one on that isn't blank, or else the size.
spec fn next_event(loads: Loads, from: Int, size: Int) -> Int {
  require 0 <= from <= size <= run_size
  decreases size - from
  claim from <= result <= size

  if from == size or loads[from] != blank { from } else { next_event(loads, from + 1, size) }
}

proof fn blanks_are_passed(loads: Loads, from: Int, to: Int, size: Int) {
  require 0 <= from <= to <= size <= run_size, to == size or loads[to] != blank
  require every at in from..to { loads[at] == blank }
  decreases to - from
  claim next_event(loads, from, size) == to

  if from < to { blanks_are_passed(loads, from + 1, to, size) }
}

spec fn Timeline.micros_at(self, instant: Int) -> Int {
  @times.get(instant)?.micros() else end_of_time
}

spec fn Timeline.are_spans_up_to(self, spans: Spans, loads: Loads, end: Int) -> Bool {
  end <= @times.size and every instant in 0..end {
    loads[instant] == blank
      or spans[instant] == min(
        @micros_at(next_event(loads, instant + 1, @times.size)) - @times[instant].micros(),
        @interval.micros(),
      )
  }
}

// The spans of the first few instants' loads that are above the limit.
spec fn weight(loads: Loads, spans: Spans, limit: Int, instants: Int) -> Int {
  require 0 <= instants <= run_size

  if instants == 0 { return 0 }
  weight(loads, spans, limit, instants - 1)
    + if loads[instants - 1] > limit { spans[instants - 1] } else { 0 }
}

proof fn spans_add_up(
  timeline: Timeline,
  loads: Loads,
  spans: Spans,
  points: [Point],
  limit: Int,
  instants: Int,
) {
  require timeline.has(points),
    is_run_of(loads, points),
    timeline.are_spans_up_to(spans, loads, points.size)
  require limit >= nan, 0 <= instants <= run_size

  spec done = min(instants, points.size)
  claim weight(loads, spans, limit, instants) == time_until(
    timeline.micros_at(next_event(loads, done, points.size)),
    recorded(points[..done]),
    limit,
    timeline.interval,
  )

  if instants > 0 {
    spans_add_up(timeline, loads, spans, points, limit, instants - 1)
  }
}

proof fn spans_are_weighed(timeline: Timeline, loads: Loads, spans: Spans, points: [Point]) {
  require timeline.has(points),
    is_run_of(loads, points),
    timeline.are_spans_up_to(spans, loads, points.size)
  claim every limit in nan..=amounts.max_amount {
    weight(loads, spans, limit, run_size) == time_above(recorded(points), limit, timeline.interval)
  } by {
    spans_add_up(timeline, loads, spans, points, limit, run_size)
  }
}

proof fn whole_intervals_add_up(
  timeline: Timeline,
  points: [Point],
  limit: Int,
  instants: Int,
  end: Int,
) {
  require timeline.has(points), timeline.are_apart, 0 <= instants <= points.size
  require instants == 0 or end - points[instants - 1].at.micros() >= timeline.interval.micros()

  spec events = recorded(points[..instants])
  claim time_until(end, events, limit, timeline.interval)
    == timeline.interval.micros() * total(loads_of(events), :count(limit))

  if instants > 0 {
    point = points[instants - 1]
    prove instants == 1 or timeline.spans[instants - 2] == timeline.interval.micros()
    prove events
      == recorded(points[..instants - 1]) + if point.load == blank { [] } else { [point] }
    whole_intervals_add_up(
      timeline,
      points,
      limit,
      instants - 1,
      if point.load == blank { end } else { point.at.micros() },
    )
  }
}

proof fn whole_intervals_are_counted(timeline: Timeline, points: [Point]) {
  require timeline.has(points), timeline.are_apart
  claim every limit in nan..=amounts.max_amount {
    time_above(recorded(points), limit, timeline.interval)
      == timeline.interval.micros() * total(loads_of(recorded(points)), :count(limit))
  } by {
    whole_intervals_add_up(timeline, points, limit, points.size, end_of_time)
  }
}
