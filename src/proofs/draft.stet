// Why a draft's days add up. Each event is either closed or in an open day, and no day that has
// overloads is ever split between the two, so each is compared with the worst only when it's whole.
part of draft

// At most the coverage differs.
pub spec fn Draft.has_runs_of(self, other: Draft) -> Bool {
  @events == other.events
    and @closed_day == other.closed_day
    and every plan: Plan { @has_tallies(plan) == other.has_tallies(plan) }
}

spec fn last_day(events: [Point]) -> Int {
  require events.size > 0

  day_of(events[events.size - 1].at)
}

spec fn starts_lowest(capacities: [Amount]) -> Bool {
  every capacity in capacities { capacities[0] <= capacity }
}

// Whether any of the day's readings overloads the smallest capacity.
spec fn is_busy(day: Int, events: [Point], capacities: [Amount]) -> Bool {
  total_on(day, events, :count(capacities.first() else max_amount)) > 0
}

spec fn has_overloads(series: Series, events: [Point], capacities: [Amount]) -> Bool {
  starts_lowest(capacities)
    and are_counts(series.overloaded, loads_of(events), capacities)
    and are_excesses(series.excesses, events, capacities)
}

spec fn has_only_overloads_changed(after: Series, before: Series) -> Bool {
  after.readings == before.readings and after.peak == before.peak
}

spec fn is_day(day: Int, tallies: [Tally], events: [Point], capacities: [Amount]) -> Bool {
  loads = loads_of(events)
  are_on(day, events) and tallies.size <= capacities.size and every rung, capacity in capacities {
    if rung < tallies.size {
      0 < tallies[rung].overloaded == total(loads, :count(capacity))
        and tallies[rung].excess == total(loads, :excess(capacity))
    } else {
      total(loads, :count(capacity)) == 0
    }
  }
}

spec fn opened(days: [Day]) -> [Point] {
  (if days.size > 0 { days[0].events } else { [] })
    + if days.size > 1 { days[1].events } else { [] }
}

// The closed events and each open day have their own tallies.
spec fn Draft.has_parts(self, capacities: [Amount]) -> Bool {
  has_overloads(@series, @closed, capacities)
    and @open_days.size <= 2
    and (@open_days.size < 2 or @open_days[0].number < @open_days[1].number)
    and every day in @open_days {
      is_day(day.number, day.tallies, day.events, capacities)
        and not is_busy(day.number, @closed, capacities)
    }
}

// The parts make up all the events, and only days that are past have had overloads closed.
spec fn Draft.has_days(self, capacities: [Amount]) -> Bool {
  @has_parts(capacities)
    and is_permutation(@events, @closed + opened(@open_days))
    and every day in @open_days { is_within(day.number, @events) }
    and (@closed_day is not some(closed) or is_within(closed, @events))
    and (@events.is_empty() or day_of(@events[0].at) <= last_day(@events))
    and every day: time.DayNumber {
      if is_busy(day, @closed, capacities) { @is_past(day) }
    }
}

spec fn is_within(day: Int, events: [Point]) -> Bool {
  events.size > 0 and day_of(events[0].at) <= day <= last_day(events)
}

spec fn Draft.is_past(self, day: Int) -> Bool {
  @open_days.size > 0
    and @open_days[0].number < day
    and (day < @open_days[@open_days.size - 1].number
      or (@closed_day is some(closed) and day <= closed))
}

spec fn Draft.can_open(self, day: Int, capacities: [Amount]) -> Bool {
  every open in @open_days { open.number <= day } and not is_busy(day, @closed, capacities)
}

// The day is now the latest open one, and has these events too. Only a day between it and the
// first was closed.
spec fn Draft.has_opened(
  self,
  before: Draft,
  day: Int,
  events: [Point],
  capacities: [Amount],
) -> Bool {
  @has_parts(capacities)
    and @open_days.size > 0
    and @open_days[@open_days.size - 1].number == day
    and @open_days[0].number == (before.open_days.first()?.number else day)
    and is_permutation(
      @closed + opened(@open_days),
      before.closed + opened(before.open_days) + events,
    )
    and every other: time.DayNumber {
      if is_busy(other, @closed, capacities) {
        is_busy(other, before.closed, capacities) or @open_days[0].number < other < day
      }
    }
}

spec fn Draft.has_only_days_changed(self, before: Draft) -> Bool {
  has_only_overloads_changed(@series, before.series)
    and @coverage == before.coverage
    and @closed_day == before.closed_day
    and @events == before.events
}

spec fn is_joined(sum: Excess, a: Excess, b: Excess) -> Bool {
  (first, second) = (a.worst_day, b.worst_day)
  is_worse =
    second.excess > first.excess or (second.excess == first.excess and second.day < first.day)
  sum.total == a.total + b.total and sum.worst_day == if is_worse { second } else { first }
}

spec fn are_joined(sums: [Excess], a: [Excess], b: [Excess]) -> Bool {
  sums.size == max(a.size, b.size) and every rung, sum in sums {
    if rung < b.size { is_joined(sum, a.get(rung) else no_excess, b[rung]) } else { sum == a[rung] }
  }
}

spec fn has_day_added(
  after: Series,
  before: Series,
  day: time.DayNumber,
  tallies: [Tally],
) -> Bool {
  is_sum(after.overloaded, before.overloaded, tallies.map(tally => tally.overloaded))
    and are_joined(after.excesses, before.excesses, tallies.map(tally => tally.on(day)))
}

spec fn tallies_of(run: Run) -> [Tally] {
  range_list(0, run.overloaded.size)
    .map(rung => Tally { overloaded: run.overloaded[rung], excess: run.excesses.get(rung) else 0 })
}

spec fn are_apart(a: [Point], b: [Point], capacities: [Amount]) -> Bool {
  every day: time.DayNumber {
    not is_busy(day, a, capacities) or not is_busy(day, b, capacities)
  }
}

// One rung's part in `are_excesses`, with `no_excess` where the list has stopped.
spec fn is_excess_or_none(excess: Excess, events: [Point], capacity: Amount) -> Bool {
  is_excess(excess, events, capacity)
    or (excess == no_excess and total(loads_of(events), :count(capacity)) == 0)
}

proof fn excess_adds_up(
  sum: Excess,
  a: Excess,
  b: Excess,
  a_points: [Point],
  b_points: [Point],
  low: Amount,
  capacity: Amount,
) {
  require is_excess_or_none(a, a_points, capacity), is_excess_or_none(b, b_points, capacity)
  require a != no_excess or b != no_excess,
    is_joined(sum, a, b) or (b == no_excess and sum == a),
    low <= capacity
  require every day: time.DayNumber {
    total_on(day, a_points, :count(low)) == 0 or total_on(day, b_points, :count(low)) == 0
  }

  claim is_excess(sum, a_points + b_points, capacity)

  model.excess_needs_overloads(loads_of(a_points), capacity)
  prove every day: time.DayNumber {
    is_quiet_on(day, a_points, capacity) or is_quiet_on(day, b_points, capacity)
  } by {
    if total_on(day, a_points, :count(low)) == 0 {
      model.none_above_on(day, a_points, low, capacity)
    } else {
      model.none_above_on(day, b_points, low, capacity)
    }
  }

  if a == no_excess {
    prove every day: time.DayNumber { is_quiet_on(day, a_points, capacity) } by {
      model.none_above_on(day, a_points, capacity, capacity)
    }
  }

  if b == no_excess {
    prove every day: time.DayNumber { is_quiet_on(day, b_points, capacity) }
  }
}

spec fn is_quiet_on(day: Int, points: [Point], capacity: Amount) -> Bool {
  total_on(day, points, :count(capacity)) == 0 and total_on(day, points, :excess(capacity)) == 0
}

proof fn excesses_add_up(
  sums: [Excess],
  a: [Excess],
  b: [Excess],
  a_points: [Point],
  b_points: [Point],
  capacities: [Amount],
) {
  require are_excesses(a, a_points, capacities),
    are_excesses(b, b_points, capacities),
    are_joined(sums, a, b)
  require starts_lowest(capacities), are_apart(a_points, b_points, capacities)
  claim are_excesses(sums, a_points + b_points, capacities)

  prove every rung in 0..sums.size {
    is_excess(sums[rung], a_points + b_points, capacities[rung])
  } by {
    excess_adds_up(
      sums[rung],
      a.get(rung) else no_excess,
      b.get(rung) else no_excess,
      a_points,
      b_points,
      capacities[0],
      capacities[rung],
    )
  }
}

proof fn day_is_its_own_worst(
  day: time.DayNumber,
  tallies: [Tally],
  events: [Point],
  capacities: [Amount],
) {
  require is_day(day, tallies, events, capacities)
  claim are_excesses(tallies.map(tally => tally.on(day)), events, capacities)
  claim are_counts(tallies.map(tally => tally.overloaded), loads_of(events), capacities)

  prove every rung in 0..tallies.size { is_excess(tallies[rung].on(day), events, capacities[rung]) }
}

proof fn day_is_closed(
  before: Series,
  after: Series,
  day: time.DayNumber,
  tallies: [Tally],
  closed: [Point],
  events: [Point],
  capacities: [Amount],
) {
  require has_overloads(before, closed, capacities), not is_busy(day, closed, capacities)
  require is_day(day, tallies, events, capacities), has_day_added(after, before, day, tallies)
  claim has_overloads(after, closed + events, capacities)
  claim every other: time.DayNumber {
    if other != day {
      is_busy(other, closed + events, capacities) == is_busy(other, closed, capacities)
    }
  }

  day_is_its_own_worst(day, tallies, events, capacities)
  excesses_add_up(
    after.excesses,
    before.excesses,
    tallies.map(tally => tally.on(day)),
    closed,
    events,
    capacities,
  )
}

proof fn day_gains_events(
  before: Day,
  after: Day,
  tallies: [Tally],
  events: [Point],
  capacities: [Amount],
) {
  require is_day(before.number, before.tallies, before.events, capacities),
    is_day(before.number, tallies, events, capacities)
  require after.events == before.events + events,
    after.tallies.size == max(before.tallies.size, tallies.size)
  require every rung, tally in after.tallies {
    (a, b) = (before.tallies.get(rung) else Tally {}, tallies.get(rung) else Tally {})
    tally.overloaded == a.overloaded + b.overloaded and tally.excess == a.excess + b.excess
  }

  claim is_day(before.number, after.tallies, after.events, capacities)

  prove every rung, tally in after.tallies {
    tally.excess == total(loads_of(before.events + events), :excess(capacities[rung]))
  } by {
    model.excess_needs_overloads(loads_of(before.events), capacities[rung])
  }
}

proof fn overloads_ignore_order(series: Series, a: [Point], b: [Point], capacities: [Amount]) {
  require has_overloads(series, a, capacities), is_permutation(a, b)
  claim has_overloads(series, b, capacities)

  prove every rung, capacity in capacities {
    total(loads_of(a), :count(capacity)) == total(loads_of(b), :count(capacity))
      and (rung >= series.excesses.size or is_excess(series.excesses[rung], b, capacity))
  } by {
    model.order_is_ignored(a, b, :count(capacity))
    model.order_is_ignored(a, b, :excess(capacity))
  }
}

// The run had no overloads.
proof fn quiet_run_is_added(
  before: Draft,
  after: Draft,
  events: [Point],
  day: time.DayNumber,
  capacities: [Amount],
) {
  require before.has_days(capacities),
    before.is_open_to(day),
    are_on(day, events),
    are_counts([], loads_of(events), capacities)
  require after.events == before.events + events, after.closed == before.closed + events
  require identical(after.open_days, before.open_days), after.closed_day == before.closed_day
  require is_sum(after.series.overloaded, before.series.overloaded, []),
    after.series.excesses == before.series.excesses
  claim after.has_days(capacities)

  prove every other: time.DayNumber { not is_busy(other, events, capacities) }

  excesses_add_up(
    after.series.excesses,
    before.series.excesses,
    [],
    before.closed,
    events,
    capacities,
  )
}

// The run was the whole of its day's overloads.
proof fn last_run_is_added(
  before: Draft,
  after: Draft,
  tallies: [Tally],
  events: [Point],
  day: time.DayNumber,
  capacities: [Amount],
) {
  require before.has_days(capacities),
    before.is_open_to(day),
    is_day(day, tallies, events, capacities),
    events.size > 0
  require before.open_days.last() is some(open) and open.number != day
  require after.events == before.events + events, after.closed == before.closed + events
  require identical(after.open_days, before.open_days), after.closed_day == day
  require has_day_added(after.series, before.series, day, tallies)
  claim after.has_days(capacities)

  day_is_closed(before.series, after.series, day, tallies, before.closed, events, capacities)
  prove after.has_parts(capacities)
}

proof fn open_run_is_added(
  before: Draft,
  after: Draft,
  events: [Point],
  day: time.DayNumber,
  capacities: [Amount],
) {
  require before.has_days(capacities), before.is_open_to(day), are_on(day, events), events.size > 0
  require after.has_opened(before, day, events, capacities)
  require after.events == before.events + events, after.closed_day == before.closed_day
  claim after.has_days(capacities)
}

// The later draft's events start on a day that the earlier one can still add to.
spec fn are_in_turn(earlier: Draft, later: Draft, capacities: [Amount]) -> Bool {
  earlier.has_days(capacities)
    and later.has_days(capacities)
    and later.events.size > 0
    and earlier.is_open_to(day_of(later.events[0].at))
}

// Both drafts' parts are joined, apart from the later one's open days from `days` on.
spec fn is_appended(
  earlier: Draft,
  later: Draft,
  both: Draft,
  days: Int,
  capacities: [Amount],
) -> Bool {
  are_in_turn(earlier, later, capacities)
    and 0 <= days <= later.open_days.size
    and both.has_parts(capacities)
    and is_permutation(
      both.closed + opened(both.open_days),
      earlier.events + later.closed + opened(later.open_days[..days]),
    )
    and both.open_days.first()?.number
      == (earlier.open_days.first()?.number else later.open_days[..days].first()?.number)
    and both.open_days.last()?.number
      == (later.open_days[..days].last()?.number else earlier.open_days.last()?.number)
    and every day: time.DayNumber {
      if is_busy(day, both.closed, capacities) {
        is_busy(day, earlier.closed, capacities)
          or is_busy(day, later.closed, capacities)
          or (days > 0
            and both.open_days.size > 0
            and both.open_days[0].number < day < later.open_days[days - 1].number)
      }
    }
}

proof fn closed_days_are_appended(earlier: Draft, later: Draft, both: Draft, capacities: [Amount]) {
  require are_in_turn(earlier, later, capacities)
  require both.closed == earlier.closed + later.closed, identical(both.open_days, earlier.open_days)
  require is_sum(both.series.overloaded, earlier.series.overloaded, later.series.overloaded)
  require are_joined(both.series.excesses, earlier.series.excesses, later.series.excesses)
  claim is_appended(earlier, later, both, 0, capacities)

  prove are_apart(earlier.closed, later.closed, capacities)

  model.counts_add_up(
    both.series.overloaded, earlier.series.overloaded, later.series.overloaded, earlier.closed,
    later.closed, capacities,
  )
  excesses_add_up(
    both.series.excesses, earlier.series.excesses, later.series.excesses, earlier.closed,
    later.closed, capacities,
  )
  prove both.has_parts(capacities)
}

proof fn next_day_fits(earlier: Draft, later: Draft, both: Draft, days: Int, capacities: [Amount]) {
  require is_appended(earlier, later, both, days, capacities), days < later.open_days.size

  spec day = later.open_days[days]
  claim both.has_parts(capacities) and both.can_open(day.number, capacities)
  claim is_day(day.number, day.tallies, day.events, capacities)
}

proof fn next_day_is_appended(
  earlier: Draft,
  later: Draft,
  before: Draft,
  after: Draft,
  days: Int,
  capacities: [Amount],
) {
  require is_appended(earlier, later, before, days, capacities), days < later.open_days.size
  require after.has_opened(
    before,
    later.open_days[days].number,
    later.open_days[days].events,
    capacities,
  )
  claim is_appended(earlier, later, after, days + 1, capacities)

  prove opened(later.open_days[..days + 1])
    == opened(later.open_days[..days]) + later.open_days[days].events
}

proof fn all_days_are_appended(earlier: Draft, later: Draft, both: Draft, capacities: [Amount]) {
  require is_appended(earlier, later, both, later.open_days.size, capacities)
  require both.events == earlier.events + later.events,
    both.closed_day == (later.closed_day else earlier.closed_day)
  claim both.has_days(capacities)
}

pub proof fn awaits_later(
  draft: Draft,
  pending: [Point],
  points: [Point],
  plan: Plan,
  end: Int,
  point: Point,
) {
  spec day = day_of(point.at)

  require draft.awaits(pending, points, plan, day, end), end <= point.at.micros()

  claim draft.awaits(pending + [point], points + [point], plan, day, point.at.micros() + 1)
  claim point.load != amounts.blank
    or draft.awaits(pending + [point], points, plan, day, point.at.micros() + 1)
}

pub proof fn awaits_repeats(
  draft: Draft,
  pending: [Point],
  points: [Point],
  plan: Plan,
  day: Int,
  end: Int,
  repeats: [Point],
) {
  require draft.awaits(pending, points, plan, day, end), pending.size > 0

  spec at = pending[pending.size - 1].at

  require every repeat in repeats { repeat.at == at }

  claim draft.awaits(raised(pending, model.highest(repeats, at)), points + repeats, plan, day, end)
}

// The pending events have been added as a run.
proof fn awaits_no_more(
  before: Draft,
  after: Draft,
  pending: [Point],
  points: [Point],
  plan: Plan,
  day: Int,
  next_day: Int,
  end: Int,
) {
  require before.awaits(pending, points, plan, day, end)
  require after.has_tallies(plan),
    after.events == before.events + recorded(pending),
    after.is_open_to(next_day)
  claim after.awaits([], points, plan, next_day, end)

  model.merges_without_blanks(before.events, pending, points)
}
