// Why a server's drafts and waiting rows always account for the rows that a recorder was given.
part of recorder

// The server has this sample too, and no other server has a new one.
pub spec fn Recorder.has_taken(self, before: Recorder, server: Size, sample: Sample) -> Bool {
  every each: Size {
    @samples_of(each) == before.samples_of(each) + if each == server { [sample] } else { [] }
  }
}

// The waiting rows are stored from this position on.
spec fn Track.has_rows(self, rows: [Sample], from: Int) -> Bool {
  @pending.size == @waiting
    and 0 <= from <= rows.size - run_size
    and every at in from..from + @waiting { rows[at] == @pending[at - from] }
}

// Neither a draft's tallies nor its coverage include the pending events yet.
spec fn is_waiting(
  draft: Draft,
  pending: [Point],
  points: [Point],
  plan: Plan,
  day: Int,
  end: Int,
) -> Bool {
  draft.awaits(pending, points, plan, day, end) and covers(draft.coverage, draft.events, plan)
}

spec fn Track.is_waiting(self, stretch: Stretch, day: Int, end: Int, method: Method) -> Bool {
  @pending.size == @waiting and every column, resource in Resource.all {
    is_waiting(
      stretch.drafts[column],
      points_of(@pending, resource),
      points_of(@samples, resource),
      plan_for(method, resource),
      day,
      end,
    )
  }
}

spec fn Track.ends_at_latest(self) -> Bool {
  @pending.size == @waiting > 0 and @pending[@waiting - 1].at == @latest
}

spec fn Track.accounts_for(self, stretch: Stretch, method: Method) -> Bool {
  opaque
  if not stretch.is_in_order { return @steady_until == dawn }
  if @waiting == 0 {
    return @steady_until == dawn
      and @samples.is_empty()
      and @pending.is_empty()
      and every draft in stretch.drafts { draft.is_new() }
  }

  @ends_at_latest()
    and (@steady_until <= @latest or day_of(@steady_until - 1us) == day_of(@latest))
    and @is_waiting(stretch, day_of(@latest), @latest.micros() + 1, method)
}

// The row is now the last that's waiting, or has been merged with that.
spec fn Track.has_added(
  self,
  before: Track,
  stretch: Stretch,
  at: Moment,
  values: [Value; 3],
  method: Method,
) -> Bool {
  @accounts_for(stretch, method)
    and stretch.is_in_order
    and @waiting > 0
    and @latest == at
    and @samples == before.samples + [Sample.of(at, values)]
}

spec fn Track.has_taken_row(self, before: Track, at: Moment, values: [Value; 3]) -> Bool {
  @latest == at
    and @waiting == before.waiting + 1
    and @samples == before.samples + [Sample.of(at, values)]
    and @pending == before.pending + [Sample.of(at, values)]
}

proof fn row_is_a_point(samples: [Sample], at: Moment, values: [Value; 3], column: Int) {
  require 0 <= column < 3

  spec resource = Resource.all[column]
  claim points_of(samples + [Sample.of(at, values)], resource)
    == points_of(samples, resource) + [Point { at, load: values[column] }]
}

proof fn later_row_is_added(
  before: Track,
  after: Track,
  stretch: Stretch,
  at: Moment,
  values: [Value; 3],
  method: Method,
) {
  require before.is_waiting(stretch, day_of(at), at.micros(), method),
    after.has_taken_row(before, at, values)
  claim after.is_waiting(stretch, day_of(at), at.micros() + 1, method)

  prove every column, resource in Resource.all {
    is_waiting(
      stretch.drafts[column],
      points_of(after.pending, resource),
      points_of(after.samples, resource),
      plan_for(method, resource),
      day_of(at),
      at.micros() + 1,
    )
  } by {
    row_is_a_point(before.samples, at, values, column)
    row_is_a_point(before.pending, at, values, column)
    draft.awaits_later(
      stretch.drafts[column],
      points_of(before.pending, resource),
      points_of(before.samples, resource),
      plan_for(method, resource),
      at.micros(),
      Point { at, load: values[column] },
    )
  }
}

proof fn repeat_is_added(
  before: Track,
  after: Track,
  stretch: Stretch,
  values: [Value; 3],
  method: Method,
) {
  spec at = before.latest

  require before.ends_at_latest(), before.is_waiting(stretch, day_of(at), at.micros() + 1, method)
  require after.latest == at, after.waiting == before.waiting, after.ends_at_latest()
  require after.samples == before.samples + [Sample.of(at, values)]

  spec last = before.waiting - 1

  require after.pending[..last] == before.pending[..last]
  require every column in 0..3 {
    after.pending[last].values()[column]
      == max(before.pending[last].values()[column], values[column])
  }

  claim after.is_waiting(stretch, day_of(at), at.micros() + 1, method)

  prove every column, resource in Resource.all {
    is_waiting(
      stretch.drafts[column],
      points_of(after.pending, resource),
      points_of(after.samples, resource),
      plan_for(method, resource),
      day_of(at),
      at.micros() + 1,
    )
  } by {
    point = Point { at, load: values[column] }
    row_is_a_point(before.samples, at, values, column)
    prove points_of(after.pending, resource)
      == raised(points_of(before.pending, resource), values[column])
    draft.awaits_repeats(
      stretch.drafts[column],
      points_of(before.pending, resource),
      points_of(before.samples, resource),
      plan_for(method, resource),
      day_of(at),
      at.micros() + 1,
      [point],
    )
  }
}

proof fn steady_row_is_added(
  before: Track,
  after: Track,
  stretch: Stretch,
  at: Moment,
  values: [Value; 3],
  method: Method,
) {
  require before.accounts_for(stretch, method), before.latest < at < before.steady_until
  require after.has_taken_row(before, at, values), after.steady_until == before.steady_until
  claim after.accounts_for(stretch, method)

  prove day_of(at) == day_of(before.latest)

  later_row_is_added(before, after, stretch, at, values, method)
}
