// One resource's tallies, while its readings are still arriving in order of time.
part proofs/draft

import time
import ./amounts { Amount, max_amount, nan }
import ./sorted_run { Loads }
import ./coverage { Coverage, Timeline, covers }
import ./history { Excess, Interval, Series, WorstDay, add_counts, day_of, grow }
import ./ladder { Ladder }
import ./model {
  Plan, Point, are_before, are_counts, are_excesses, are_on, describes, has_no_blanks, is_excess,
  is_peak, is_run_of, is_sum, loads_of, merges, raised, recorded, total, total_on,
}
import ./overload { Level, Run }

type Tally { overloaded: Int = 0, excess: Int = 0 }

// A tally for each rung.
type Day {
  number: time.DayNumber,
  tallies: List<Tally>,
  events: ProofOnly<List<Point>> = proof_only([]),
}

pub type Draft {
  series: Series = Series {},
  pub readonly coverage: Coverage = Coverage {},
  // The first and the latest day, which aren't in `series` yet, since they may get more events.
  open_days: List<Day> = [],
  // The latest day that went straight into `series`, and so can't take more events.
  pub readonly closed_day: time.DayNumber? = none,
  // The events of all the runs so far, and those of them that aren't in an open day.
  pub readonly events: ProofOnly<List<Point>> = proof_only([]),
  closed: ProofOnly<List<Point>> = proof_only([]),
}

// The tallies are right for the runs so far. The coverage is kept apart from them.
pub spec fn Draft.has_tallies(self, plan: Plan) -> Bool {
  opaque
  loads = loads_of(@events)
  @series.readings == total(loads, :count(nan))
    and is_peak(@series.peak, loads)
    and (plan.level is not :peak or @series.overloaded.is_empty())
    and (plan.level is not :counts or are_counts(@series.overloaded, loads, plan.ladder.capacities))
    and if plan.level is :excesses {
      @has_days(plan.ladder.capacities)
    } else {
      @open_days.is_empty() and @series.excesses.is_empty()
    }
}

pub spec fn Draft.is_complete(self, plan: Plan) -> Bool {
  @has_tallies(plan) and covers(@coverage, @events, plan)
}

// More events of this day would be tallied properly.
pub spec fn Draft.is_open_to(self, day: Int) -> Bool {
  (@events.is_empty() or last_day(@events) <= day)
    and (@closed_day is not some(closed) or closed < day)
}

// The draft's events and the pending ones merge the points. The pending ones may have blanks, and
// are of a day that the draft is open to. All of them are before `end`, which is in microseconds.
pub spec fn Draft.awaits(
  self,
  pending: [Point],
  points: [Point],
  plan: Plan,
  day: Int,
  end: Int,
) -> Bool {
  @has_tallies(plan)
    and has_no_blanks(@events)
    and merges(@events + pending, points)
    and are_on(day, pending)
    and @is_open_to(day)
    and are_before(end, @events + pending)
}

pub spec fn Draft.is_true_to(self, points: [Point], plan: Plan) -> Bool {
  @is_complete(plan) and has_no_blanks(@events) and merges(@events, points)
}

pub spec fn Draft.is_new(self) -> Bool {
  @events.is_empty() and @closed_day is none and every plan: Plan { @is_complete(plan) }
}

pub fn Draft.new() -> Draft {
  claim result.is_new()

  Draft {}
}

// What a run stands for in the claims. These are the arguments of `Draft.awaits`, and the day that
// the draft has to be open to once the run is tallied.
pub spec data Waiting { pending: [Point], points: [Point], plan: Plan, end: Int, next_day: Int }

// Tallies a run of loads, which are at the timeline's instants and all of one day, and adds that to
// the draft. No more of that day are expected, if `ends_day` is true. `run` is only room to work
// in.
pub inline fn Draft.tally(
  edit self,
  loads: Loads,
  timeline: Timeline,
  day: time.DayNumber,
  ends_day: Bool,
  ladder: Ladder,
  level: Level,
  edit run: Run,
  waiting: ProofOnly<Waiting>,
) {
  spec pending = waiting.pending
  spec points = waiting.points
  spec plan = waiting.plan
  spec end = waiting.end
  proved require timeline.has(pending), is_run_of(loads, pending)
  proved require plan == Plan { ladder, level, interval: timeline.interval }
  proved require @awaits(pending, points, plan, day, end), covers(@coverage, @events, plan)
  proved require waiting.next_day >= day + if ends_day { 1 } else { 0 }
  claim @awaits([], points, plan, waiting.next_day, end) and covers(@coverage, @events, plan)

  spec before = self
  proof model.run_has_the_events(loads, pending)
  run.measure(loads, ladder, level)
  @cover(
    timeline.coverage(loads, run, ladder.comfortable, proof_only(pending), proof_only(plan)),
    ladder.comfortable,
    timeline.interval,
    proof_only(recorded(pending)),
    proof_only(plan),
  )
  @add_run(run, day, ends_day, proof_only(recorded(pending)), proof_only(plan))
  proof awaits_no_more(before, self, pending, points, plan, day, waiting.next_day, end)
}

// Adds the time that some later events stand for.
inline fn Draft.cover(
  edit self,
  later: Coverage,
  comfortable: [Amount],
  interval: Interval,
  events: ProofOnly<List<Point>>,
  plan: ProofOnly<Plan>,
) {
  proved require covers(@coverage, @events, plan), covers(later, events, plan)
  proved require comfortable == plan.ladder.comfortable, interval == plan.interval
  claim covers(@coverage, @events + events, plan) and @has_runs_of(old self)

  @coverage.append(later, comfortable, interval, @events, events, plan)
}

// A draft is only used once a day, so it has left the cache by then.
pub inline fn Draft.prefetch(self) {
  for rung in 0..@coverage.tight.size by 8 { @coverage.tight.prefetch(rung) }
  for rung in 0..@series.overloaded.size by 8 { @series.overloaded.prefetch(rung) }
  for rung in 0..@series.excesses.size by 2 { @series.excesses.prefetch(rung) }
}

// The run's events are all of one day. No more of it are expected, if `ends_day` is true.
simd fn Draft.add_run(
  edit self,
  run: Run,
  day: time.DayNumber,
  ends_day: Bool,
  events: ProofOnly<List<Point>>,
  plan: ProofOnly<Plan>,
) {
  proved require @has_tallies(plan), @is_open_to(day)
  proved require run.is_tally_of(loads_of(events), plan.ladder, plan.level), are_on(day, events)
  claim @has_tallies(plan) and @events == old @events + events
  claim @is_open_to(if ends_day { day + 1 } else { day }) and @coverage == old @coverage

  spec before = self
  spec capacities = plan.ladder.capacities
  @series.readings += run.readings
  @series.peak = max(@series.peak, run.peak)
  if run.excesses.is_empty() {
    add_counts(edit @series.overloaded, run.overloaded)
    @closed = proof_only(@closed + events)
    @events = proof_only(@events + events)

    proof if plan.level is :excesses { quiet_run_is_added(before, self, events, day, capacities) }
  } else if ends_day and @open_days.last() is some(open) and open.number != day {
    add_day(
      edit @series,
      day,
      run.overloaded.size,
      rung => tally_on(run, rung),
      proof_only(tallies_of(run)),
    )
    @closed_day = day
    @closed = proof_only(@closed + events)
    @events = proof_only(@events + events)
    proof last_run_is_added(before, self, tallies_of(run), events, day, capacities)
  } else {
    @add_to_day(
      day,
      run.overloaded.size,
      rung => tally_on(run, rung),
      proof_only(tallies_of(run)),
      events,
      proof_only(capacities),
    )
    @events = proof_only(@events + events)
    proof open_run_is_added(before, self, events, day, capacities)
  }

  proof model.peaks_add_up(before.series.peak, run.peak, before.events, events)
}

inline fn tally_on(run: Run, rung: Size) -> Tally {
  Tally { overloaded: run.overloaded[rung], excess: run.excesses[rung] }
}

// A grid closes a day when any server has passed it, so another's rows may still be to come.
pub fn Draft.ends_before(self, later: Draft) -> Bool {
  (some(earlier), some(next)) = (@coverage.ends, later.coverage.ends) else return true
  earlier.last_event < next.first_event and @closed_day != day_of(next.first_event)
}

pub fn Draft.append(
  edit self,
  later: Draft,
  comfortable: [Amount],
  interval: Interval,
  plan: ProofOnly<Plan>,
) {
  require @ends_before(later)
  proved require @is_complete(plan), later.is_complete(plan)
  proved require comfortable == plan.ladder.comfortable, interval == plan.interval
  claim @is_complete(plan) and @events == old @events + later.events

  spec before = self
  spec capacities = plan.ladder.capacities
  if later.coverage.ends is none { return }

  @coverage.append(later.coverage, comfortable, interval, @events, later.events, plan)
  @closed_day = later.closed_day else @closed_day
  @series.readings += later.series.readings
  @series.peak = max(@series.peak, later.series.peak)
  add_counts(edit @series.overloaded, later.series.overloaded)
  add_excesses(edit @series.excesses, later.series.excesses)
  @closed = proof_only(@closed + later.closed)
  @events = proof_only(@events + later.events)
  proof if plan.level is :excesses { closed_days_are_appended(before, later, self, capacities) }

  spec joined = self
  for at, day in later.open_days {
    invariant if plan.level is :excesses {
      is_appended(before, later, self, at, capacities)
    } else {
      @open_days.is_empty() and @series == joined.series
    }

    spec earlier = self
    proof next_day_fits(before, later, self, at, capacities)
    @add_to_day(
      day.number,
      day.tallies.size,
      rung => day.tallies[rung],
      proof_only(day.tallies),
      day.events,
      proof_only(capacities),
    )
    proof next_day_is_appended(before, later, earlier, self, at, capacities)
  }

  proof if plan.level is :excesses { all_days_are_appended(before, later, self, capacities) }
  proof model.peaks_add_up(before.series.peak, later.series.peak, before.events, later.events)

  proof if plan.level is :counts {
    model.counts_add_up(
      @series.overloaded, before.series.overloaded, later.series.overloaded, before.events,
      later.events, capacities,
    )
  }
}

inline fn add_excesses(edit sums: List<Excess>, more: [Excess]) {
  claim are_joined(sums, old sums, more)

  grow(edit sums, more.size, no_excess)
  for rung, excess in more { add_excess(edit sums[rung], excess) }
}

// Adds some tallies to the latest of the open days, which this becomes.
inline fn Draft.add_to_day(
  edit self,
  day: time.DayNumber,
  rungs: Size,
  tally_of: fn(Size) -> Tally,
  tallies: ProofOnly<List<Tally>>,
  events: ProofOnly<List<Point>>,
  capacities: ProofOnly<List<Amount>>,
) {
  proved require tallies.size == rungs, every rung in 0..rungs { tallies[rung] == tally_of(rung) }
  proved require @has_parts(capacities),
    @can_open(day, capacities),
    is_day(day, tallies, events, capacities)
  claim @has_only_days_changed(old self) and @has_opened(old self, day, events, capacities)

  @open_day(day, capacities)
  spec opened = self
  edit open = @open_days[@open_days.size - 1]
  grow(edit open.tallies, rungs, Tally {})
  for rung in 0..rungs {
    more = tally_of(rung)
    open.tallies[rung].overloaded += more.overloaded
    open.tallies[rung].excess += more.excess
  }

  open.events = proof_only(open.events + events)
  proof day_gains_events(
    opened.open_days[opened.open_days.size - 1],
    open,
    tallies,
    events,
    capacities,
  )
}

// Makes this the latest of the open days.
fn Draft.open_day(edit self, day: time.DayNumber, capacities: ProofOnly<List<Amount>>) {
  proved require @has_parts(capacities), @can_open(day, capacities)
  claim @has_only_days_changed(old self) and @has_opened(old self, day, [], capacities)

  if @open_days.last()?.number == day { return }
  if @open_days.size < 2 { return @open_days.push(Day { number: day, tallies: [] }) }

  spec latest = @open_days[1]
  close_day(edit @series, @open_days[1], @closed, capacities)
  @closed = proof_only(@closed + latest.events)
  @open_days[1].number = day
  @open_days[1].tallies.clear()
  @open_days[1].events = proof_only([])
}

// The series has the overloads of the closed events, and gets this day's too.
fn close_day(
  edit series: Series,
  day: Day,
  closed: ProofOnly<List<Point>>,
  capacities: ProofOnly<List<Amount>>,
) {
  proved require has_overloads(series, closed, capacities),
    not is_busy(day.number, closed, capacities)
  proved require is_day(day.number, day.tallies, day.events, capacities)
  claim has_overloads(series, closed + day.events, capacities)
    and has_only_overloads_changed(series, old series)
  claim every other: time.DayNumber {
    if other != day.number {
      is_busy(other, closed + day.events, capacities) == is_busy(other, closed, capacities)
    }
  }

  spec before = series
  add_day(
    edit series,
    day.number,
    day.tallies.size,
    rung => day.tallies[rung],
    proof_only(day.tallies),
  )
  proof day_is_closed(before, series, day.number, day.tallies, closed, day.events, capacities)
}

inline fn add_day(
  edit series: Series,
  day: time.DayNumber,
  rungs: Size,
  tally_of: fn(Size) -> Tally,
  tallies: ProofOnly<List<Tally>>,
) {
  proved require tallies.size == rungs, every rung in 0..rungs { tallies[rung] == tally_of(rung) }
  claim has_day_added(series, old series, day, tallies)
    and has_only_overloads_changed(series, old series)

  grow(edit series.overloaded, rungs, 0)
  grow(edit series.excesses, rungs, no_excess)
  for rung in 0..rungs {
    tally = tally_of(rung)
    series.overloaded[rung] += tally.overloaded
    add_excess(edit series.excesses[rung], tally.on(day))
  }
}

inline fn Tally.on(self, day: time.DayNumber) -> Excess {
  Excess { total: @excess, worst_day: WorstDay { day, overloaded: @overloaded, excess: @excess } }
}

const no_excess = Excess { total: 0, worst_day: WorstDay { day: 0, overloaded: 0, excess: 0 } }

// The first day is closed last, so a tie has to be settled by the dates.
inline fn add_excess(edit sum: Excess, more: Excess) {
  claim is_joined(sum, old sum, more)

  sum.total += more.total
  (other, worst) = (more.worst_day, sum.worst_day)
  if other.excess > worst.excess or (other.excess == worst.excess and other.day < worst.day) {
    sum.worst_day = other
  }
}

// Uses up the tallies.
pub fn Draft.finish(edit self, plan: ProofOnly<Plan>) -> Series {
  proved require @is_complete(plan), model.is_rising(@events)
  claim describes(result, old @events, plan)

  spec before = self
  spec capacities = plan.ladder.capacities
  for at, day in @open_days {
    invariant has_only_overloads_changed(@series, before.series)
    invariant if plan.level is :excesses {
      @closed == before.closed + opened(@open_days[..at])
        and has_overloads(@series, @closed, capacities)
        and every other in at..@open_days.size {
          not is_busy(@open_days[other].number, @closed, capacities)
        }
    } else {
      @series == before.series
    }

    close_day(edit @series, day, @closed, proof_only(capacities))
    @closed = proof_only(@closed + day.events)
  }

  proof if plan.level is :excesses {
    overloads_ignore_order(@series, @closed, @events, capacities)
  }

  proof model.covers_some_time(model.end_of_time, @events, nan, plan.interval)
  @series.monitored = 1us * @coverage.micros
  @series.last_reading = @coverage.last_reading
  @series.tight = replace(edit @coverage.tight, [])
  replace(edit @series, Series {})
}
