// Why a server's drafts and waiting rows always account for the rows that a recorder was given.
part of recorder

// The server has this sample too, and no other server has a new one.
pub spec fn Recorder.has_taken(self, before: Recorder, server: Size, sample: Sample) -> Bool {
  every each: Size {
    @samples_of(each) == before.samples_of(each) + if each == server { [sample] } else { [] }
  }
}

// The waiting rows are stored from this position on.
spec fn Track.has_rows(self, rows: [[Reading; 3]], from: Int) -> Bool {
  @pending.size == @waiting
    and 0 <= from <= rows.size - run_size
    and every at in from..from + @waiting { rows[at] == @pending[at - from].readings() }
}

// A draft's coverage includes the pending readings, though its tallies don't yet.
spec fn is_waiting(
  draft: Draft,
  pending: [Point],
  points: [Point],
  plan: Plan,
  day: Int,
  end: Int,
) -> Bool {
  draft.awaits(pending, points, plan, day, end)
    and covers(draft.coverage, draft.readings + recorded(pending), plan.interval)
}

spec fn Track.is_waiting(self, stretch: Stretch, day: Int, end: Int, method: Method) -> Bool {
  @pending.size == @waiting and every column, resource in Resource.all {
    is_waiting(
      stretch.drafts[column],
      points_of(@pending, resource),
      points_of(@samples, resource),
      plan_for(method, resource),
      day,
      end,
    )
  }
}

// The same, but the last pending point is a reading, and the coverage lacks the steady rows' time.
spec fn is_steady(
  draft: Draft,
  pending: [Point],
  points: [Point],
  plan: Plan,
  latest: Moment,
  micros: Int,
) -> Bool {
  all = draft.readings + recorded(pending)
  draft.awaits(pending, points, plan, day_of(latest), latest.micros() + 1)
    and all.size > 0
    and all[all.size - 1].at == latest
    and draft.coverage is some(coverage)
    and coverage.first == all[0].at
    and coverage.micros + micros == covered(all, plan.interval)
    and (micros > 0 or coverage.last == latest)
}

spec fn Track.ends_at_latest(self) -> Bool {
  @pending.size == @waiting > 0 and @pending[@waiting - 1].at == @latest
}

// No rows are steady.
spec fn Track.is_settled(self, stretch: Stretch, method: Method) -> Bool {
  @steady_until == dawn
    and @steady_micros == 0
    and (not stretch.is_in_order
      or if @waiting == 0 {
        @samples.is_empty()
          and @pending.is_empty()
          and every draft in stretch.drafts { draft.is_new() }
      } else {
        @ends_at_latest() and @is_waiting(stretch, day_of(@latest), @latest.micros() + 1, method)
      })
}

spec fn Track.is_steady(self, stretch: Stretch, method: Method) -> Bool {
  stretch.is_in_order
    and @ends_at_latest()
    and @steady_micros >= 0
    and (@steady_until <= @latest or day_of(@steady_until - 1us) == day_of(@latest))
    and every column, resource in Resource.all {
      is_steady(
        stretch.drafts[column],
        points_of(@pending, resource),
        points_of(@samples, resource),
        plan_for(method, resource),
        @latest,
        @steady_micros,
      )
    }
}

spec fn Track.accounts_for(self, stretch: Stretch, method: Method) -> Bool {
  opaque
  @is_settled(stretch, method) or @is_steady(stretch, method)
}

// The row is now the last that's waiting, or has been merged with that.
spec fn Track.has_added(
  self,
  before: Track,
  stretch: Stretch,
  at: Moment,
  readings: [Reading; 3],
  method: Method,
) -> Bool {
  @is_settled(stretch, method)
    and stretch.is_in_order
    and @waiting > 0
    and @latest == at
    and @samples == before.samples + [Sample.of(at, readings)]
    and every column in 0..3 {
      @pending[@waiting - 1].readings()[column] >= readings[column]
    }
}

spec fn Track.has_taken_row(self, before: Track, at: Moment, readings: [Reading; 3]) -> Bool {
  @latest == at
    and @waiting == before.waiting + 1
    and @steady_until == before.steady_until
    and @samples == before.samples + [Sample.of(at, readings)]
    and @pending == before.pending + [Sample.of(at, readings)]
}

spec fn has_covered(after: Draft, before: Draft, point: Point, interval: Interval) -> Bool {
  after.has_runs_of(before)
    and if point.load == gap {
      after.coverage == before.coverage
    } else {
      is_extended(
        after.coverage,
        before.coverage,
        Coverage { first: point.at, last: point.at, micros: interval.micros() },
        interval,
      )
    }
}

spec fn Track.has_passed_on(self, after: Draft, before: Draft) -> Bool {
  after.has_runs_of(before)
    and before.coverage is some(earlier)
    and after.coverage is some(both)
    and both.first == earlier.first
    and both.last == @latest
    and both.micros == earlier.micros + @steady_micros
}

proof fn row_is_a_point(samples: [Sample], at: Moment, readings: [Reading; 3], column: Int) {
  require 0 <= column < 3

  spec resource = Resource.all[column]
  claim points_of(samples + [Sample.of(at, readings)], resource)
    == points_of(samples, resource) + [Point { at, load: readings[column] }]
}

proof fn later_point_waits(
  before: Draft,
  after: Draft,
  pending: [Point],
  points: [Point],
  plan: Plan,
  point: Point,
) {
  require is_waiting(before, pending, points, plan, day_of(point.at), point.at.micros())
  require has_covered(after, before, point, plan.interval)
  claim is_waiting(
    after,
    pending + [point],
    points + [point],
    plan,
    day_of(point.at),
    point.at.micros() + 1,
  )
}

proof fn later_row_is_added(
  before: Track,
  after: Track,
  uncovered: Stretch,
  stretch: Stretch,
  at: Moment,
  readings: [Reading; 3],
  method: Method,
) {
  require before.is_waiting(uncovered, day_of(at), at.micros(), method),
    after.has_taken_row(before, at, readings)
  require every column in 0..3 {
    has_covered(
      stretch.drafts[column],
      uncovered.drafts[column],
      Point { at, load: readings[column] },
      method.interval,
    )
  }

  claim after.is_waiting(stretch, day_of(at), at.micros() + 1, method)

  prove every column, resource in Resource.all {
    is_waiting(
      stretch.drafts[column],
      points_of(after.pending, resource),
      points_of(after.samples, resource),
      plan_for(method, resource),
      day_of(at),
      at.micros() + 1,
    )
  } by {
    row_is_a_point(before.samples, at, readings, column)
    row_is_a_point(before.pending, at, readings, column)
    later_point_waits(
      uncovered.drafts[column],
      stretch.drafts[column],
      points_of(before.pending, resource),
      points_of(before.samples, resource),
      plan_for(method, resource),
      Point { at, load: readings[column] },
    )
  }
}

proof fn repeated_point_waits(
  before: Draft,
  after: Draft,
  pending: [Point],
  points: [Point],
  plan: Plan,
  day: Int,
  end: Int,
  point: Point,
) {
  require is_waiting(before, pending, points, plan, day, end),
    pending.size > 0,
    pending[pending.size - 1].at == point.at
  require has_covered(after, before, point, plan.interval)
  claim is_waiting(after, raised(pending, point.load), points + [point], plan, day, end)

  draft.awaits_repeats(before, pending, points, plan, day, end, [point])
  prove model.highest([point], point.at) == point.load
  last = pending[pending.size - 1]
  earlier = before.readings + recorded(pending[..pending.size - 1])
  merged = Point { at: last.at, load: max(last.load, point.load) }
  prove pending == pending[..pending.size - 1] + [last]
  prove before.readings + recorded(pending) == earlier + if last.load == gap { [] } else { [last] }
  prove after.readings + recorded(raised(pending, point.load))
    == earlier + if merged.load == gap { [] } else { [merged] }
}

proof fn repeat_is_added(
  before: Track,
  after: Track,
  uncovered: Stretch,
  stretch: Stretch,
  readings: [Reading; 3],
  method: Method,
) {
  spec at = before.latest

  require before.ends_at_latest(), before.is_waiting(uncovered, day_of(at), at.micros() + 1, method)
  require after.latest == at, after.waiting == before.waiting, after.ends_at_latest()
  require after.samples == before.samples + [Sample.of(at, readings)]

  spec last = before.waiting - 1

  require after.pending[..last] == before.pending[..last]
  require every column in 0..3 {
    after.pending[last].readings()[column]
      == max(before.pending[last].readings()[column], readings[column])
  }

  require every column in 0..3 {
    has_covered(
      stretch.drafts[column],
      uncovered.drafts[column],
      Point { at, load: readings[column] },
      method.interval,
    )
  }

  claim after.is_waiting(stretch, day_of(at), at.micros() + 1, method)

  prove every column, resource in Resource.all {
    is_waiting(
      stretch.drafts[column],
      points_of(after.pending, resource),
      points_of(after.samples, resource),
      plan_for(method, resource),
      day_of(at),
      at.micros() + 1,
    )
  } by {
    row_is_a_point(before.samples, at, readings, column)
    prove points_of(after.pending, resource)
      == raised(points_of(before.pending, resource), readings[column])
    repeated_point_waits(
      uncovered.drafts[column],
      stretch.drafts[column],
      points_of(before.pending, resource),
      points_of(before.samples, resource),
      plan_for(method, resource),
      day_of(at),
      at.micros() + 1,
      Point { at, load: readings[column] },
    )
  }
}

proof fn steady_point_waits(
  waiting: Draft,
  pending: [Point],
  points: [Point],
  plan: Plan,
  latest: Moment,
  micros: Int,
  point: Point,
) {
  require is_steady(waiting, pending, points, plan, latest, micros), micros >= 0
  require latest < point.at, day_of(point.at) == day_of(latest), point.load != gap
  claim is_steady(
    waiting,
    pending + [point],
    points + [point],
    plan,
    point.at,
    micros + min(point.at.micros() - latest.micros(), plan.interval.micros()),
  )
}

proof fn steady_row_is_added(
  before: Track,
  after: Track,
  stretch: Stretch,
  at: Moment,
  readings: [Reading; 3],
  method: Method,
) {
  require before.accounts_for(stretch, method),
    before.latest < at < before.steady_until,
    (readings[0] | readings[1] | readings[2]) >= 0
  require after.has_taken_row(before, at, readings)
  require after.steady_micros
    == before.steady_micros + min(at.micros() - before.latest.micros(), method.interval.micros())
  claim after.accounts_for(stretch, method)

  prove before.is_steady(stretch, method)
  prove day_of(at) == day_of(before.latest)
  prove every column, resource in Resource.all {
    is_steady(
      stretch.drafts[column],
      points_of(after.pending, resource),
      points_of(after.samples, resource),
      plan_for(method, resource),
      at,
      after.steady_micros,
    )
  } by {
    row_is_a_point(before.samples, at, readings, column)
    row_is_a_point(before.pending, at, readings, column)
    steady_point_waits(
      stretch.drafts[column],
      points_of(before.pending, resource),
      points_of(before.samples, resource),
      plan_for(method, resource),
      before.latest,
      before.steady_micros,
      Point { at, load: readings[column] },
    )
  }
}

proof fn steady_rows_may_follow(before: Track, after: Track, stretch: Stretch, method: Method) {
  require before.is_settled(stretch, method), stretch.is_in_order, before.waiting > 0
  require every reading in before.pending[before.waiting - 1].readings() { reading != gap }
  require identical(after, Track { ..before, steady_until: before.latest.round_down(24h) + 24h })
  claim after.accounts_for(stretch, method)

  prove every column, resource in Resource.all {
    is_steady(
      stretch.drafts[column],
      points_of(after.pending, resource),
      points_of(after.samples, resource),
      plan_for(method, resource),
      after.latest,
      0,
    )
  } by {
    pending = points_of(after.pending, resource)
    last = pending[pending.size - 1]
    prove pending == pending[..pending.size - 1] + [last]
  }

  prove after.is_steady(stretch, method)
}
