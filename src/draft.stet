// One resource's tallies, while its readings are still arriving in order of time.
import time
import ./history { Excess, Interval, Series, WorstDay, day_of }
import ./overload { Run }

// The times of the first and last readings, and how much time the readings vouch for.
pub data Coverage { first: Moment, last: Moment, monitored: Duration }

type Tally { overloaded: Int = 0, excess: Int = 0 }

fn Tally.add(edit self, other: Tally) {
  @overloaded += other.overloaded
  @excess += other.excess
}

// A tally for each rung.
type Day { number: time.DayNumber, tallies: List<Tally> }

pub type Draft {
  series: Series = Series {},
  coverage: Coverage? = none,
  // The first and the latest day, which aren't in `series` yet, since they may get more readings.
  open_days: List<Day> = [],
  // The latest day that went straight into `series`, and so can't take more readings.
  closed_day: time.DayNumber? = none,
}

pub fn Draft.new() -> Draft { Draft {} }

pub fn Draft.last_reading(self) -> Moment? { @coverage?.last }

// The later readings start no earlier than these end. Time that both vouch for is counted once.
pub fn Draft.cover(edit self, later: Coverage, interval: Interval) {
  @coverage = match @coverage {
    none => later
    some(earlier) => Coverage {
      first: earlier.first,
      last: later.last,
      monitored: earlier.monitored
        + later.monitored
        - interval
        + min(later.first - earlier.last, interval),
    }
  }
}

// A draft is only used once a day, so it has left the cache by then.
pub inline fn Draft.prefetch(self) {
  for rung in 0..@series.tight.size by 8 { @series.tight.prefetch(rung) }
  for rung in 0..@series.overloaded.size by 8 { @series.overloaded.prefetch(rung) }
  for rung in 0..@series.excesses.size by 2 { @series.excesses.prefetch(rung) }
}

// The run's readings are all of one day. No more of it are expected, if `ends_day` is true.
pub simd fn Draft.add_run(edit self, run: Run, day: time.DayNumber, ends_day: Bool) {
  @series.readings += run.readings
  @series.peak = max(@series.peak, run.peak)
  add_each(edit @series.tight, run.tight, 0, (edit sum, more) => { sum += more })
  if run.excesses.is_empty() {
    add_each(edit @series.overloaded, run.overloaded, 0, (edit sum, more) => { sum += more })
  } else if ends_day and @open_days.last() is some(open) and open.number != day {
    add_day(edit @series, day, run.overloaded.size, rung => tally_on(run, rung))
    @closed_day = day
  } else {
    @open_day(day)
    edit tallies = @open_days[@open_days.size - 1].tallies
    grow(edit tallies, run.overloaded.size, Tally {})
    for rung in 0..run.overloaded.size { tallies[rung].add(tally_on(run, rung)) }
  }
}

inline fn tally_on(run: Run, rung: Size) -> Tally {
  Tally { overloaded: run.overloaded[rung], excess: run.excesses[rung] }
}

// A grid closes a day when any server has passed it, so another's rows may still be to come.
pub fn Draft.ends_before(self, later: Draft) -> Bool {
  (some(earlier), some(next)) = (@coverage, later.coverage) else return true
  earlier.last < next.first and @closed_day != day_of(next.first)
}

pub fn Draft.append(edit self, later: Draft, interval: Interval) {
  require @ends_before(later)

  @cover(later.coverage else return, interval)
  @closed_day = later.closed_day else @closed_day
  @series.readings += later.series.readings
  @series.peak = max(@series.peak, later.series.peak)
  add_each(edit @series.tight, later.series.tight, 0, (edit sum, more) => { sum += more })
  add_each(edit @series.overloaded, later.series.overloaded, 0, (edit sum, more) => { sum += more })
  add_each(edit @series.excesses, later.series.excesses, no_excess, add_excess)
  for day in later.open_days {
    @open_day(day.number)
    add_each(edit @open_days[@open_days.size - 1].tallies, day.tallies, Tally {}, Tally.add)
  }
}

inline fn add_each<T: Plain, U: Plain>(edit sums: List<T>, more: [U], zero: T, add: fn(edit T, U)) {
  grow(edit sums, more.size, zero)
  for rung, item in more { add(edit sums[rung], item) }
}

// There are lists like these for every server, so they get no spare room.
inline fn grow<T: Plain>(edit list: List<T>, size: Size, item: T) {
  if size > list.size {
    list.reserve_exact(size - list.size)
    list.grow_to(size, item)
  }
}

// Makes this the latest of the open days.
fn Draft.open_day(edit self, day: time.DayNumber) {
  if @open_days.last()?.number == day { return }
  if @open_days.size < 2 { return @open_days.push(Day { number: day, tallies: [] }) }

  close_day(edit @series, @open_days[1])
  @open_days[1].number = day
  @open_days[1].tallies.clear()
}

fn close_day(edit series: Series, day: Day) {
  add_day(edit series, day.number, day.tallies.size, rung => day.tallies[rung])
}

inline fn add_day(
  edit series: Series,
  day: time.DayNumber,
  rungs: Size,
  tally_of: fn(Size) -> Tally,
) {
  grow(edit series.overloaded, rungs, 0)
  grow(edit series.excesses, rungs, no_excess)
  for rung in 0..rungs {
    tally = tally_of(rung)
    series.overloaded[rung] += tally.overloaded
    worst_day = WorstDay { day, overloaded: tally.overloaded, excess: tally.excess }
    add_excess(edit series.excesses[rung], Excess { total: tally.excess, worst_day })
  }
}

const no_excess = Excess { total: 0, worst_day: WorstDay { day: 0, overloaded: 0, excess: 0 } }

// The first day is closed last, so a tie has to be settled by the dates.
inline fn add_excess(edit sum: Excess, more: Excess) {
  sum.total += more.total
  (other, worst) = (more.worst_day, sum.worst_day)
  if other.excess > worst.excess or (other.excess == worst.excess and other.day < worst.day) {
    sum.worst_day = other
  }
}

// Leaves the draft empty.
pub fn Draft.finish(edit self) -> Series {
  for day in @open_days.take() { close_day(edit @series, day) }
  @series.monitored = @coverage.take()?.monitored else 0s
  replace(edit @series, Series {})
}
