// One resource's tallies, while its readings are still arriving in order of time.
import time
import ./history { Excess, Interval, Series, WorstDay }
import ./ladder { Ladder }
import ./overload { Run, Tally }

// The times of the first and last readings, and how much time the readings vouch for.
pub data Coverage { first: Moment, last: Moment, monitored: Duration }

// A tally for each rung.
type Day { date: time.Date, tallies: List<Tally> }

pub type Draft {
  series: Series = Series {},
  coverage: Coverage? = none,
  // The first and the latest day, which aren't in `series` yet, since they may get more readings.
  open_days: List<Day> = [],
}

pub fn Draft.new() -> Draft { Draft {} }

pub fn Draft.last_reading(self) -> Moment? { @coverage?.last }

// The later readings start no earlier than these end. Time that both vouch for is counted once.
pub fn Draft.cover(edit self, later: Coverage, interval: Interval) {
  @coverage = match @coverage {
    none => later
    some(earlier) => Coverage {
      first: earlier.first,
      last: later.last,
      monitored: earlier.monitored
        + later.monitored
        - interval
        + min(later.first - earlier.last, interval),
    }
  }
}

// The run's readings are all of one day.
pub fn Draft.add_run(edit self, run: Run, date: time.Date, ladder: Ladder, has_details: Bool) {
  @series.readings += run.readings
  @series.peak = max(@series.peak, run.peak)
  run.count_above(ladder.comfortable, edit @series.tight)
  if has_details {
    @open_day(date)
    run.tally_above(ladder.capacities, edit @open_days[@open_days.size - 1].tallies)
  } else {
    run.count_above(ladder.capacities, edit @series.overloaded)
  }
}

pub fn Draft.ends_before(self, later: Draft) -> Bool {
  (some(earlier), some(next)) = (@coverage, later.coverage) else return true
  earlier.last < next.first
}

pub fn Draft.append(edit self, later: Draft, interval: Interval) {
  require @ends_before(later)

  @cover(later.coverage else return, interval)
  @series.readings += later.series.readings
  @series.peak = max(@series.peak, later.series.peak)
  add_each(edit @series.tight, later.series.tight, 0, (edit sum, more) => { sum += more })
  add_each(edit @series.overloaded, later.series.overloaded, 0, (edit sum, more) => { sum += more })
  add_each(edit @series.excesses, later.series.excesses, no_excess, add_excess)
  for day in later.open_days {
    @open_day(day.date)
    add_each(edit @open_days[@open_days.size - 1].tallies, day.tallies, Tally {}, Tally.add)
  }
}

inline fn add_each<T: Plain>(edit sums: List<T>, more: [T], zero: T, add: fn(edit T, T)) {
  overload.grow(edit sums, more.size, zero)
  for rung, item in more { add(edit sums[rung], item) }
}

// Makes this the latest of the open days.
fn Draft.open_day(edit self, date: time.Date) {
  if @open_days.last()?.date == date { return }
  if @open_days.size < 2 { return @open_days.push(Day { date, tallies: [] }) }

  close_day(edit @series, @open_days[1])
  @open_days[1].date = date
  @open_days[1].tallies.clear()
}

fn close_day(edit series: Series, day: Day) {
  overload.grow(edit series.overloaded, day.tallies.size, 0)
  overload.grow(edit series.excesses, day.tallies.size, no_excess)
  for rung, tally in day.tallies {
    series.overloaded[rung] += tally.overloaded
    worst_day = WorstDay { date: day.date, overloaded: tally.overloaded, excess: tally.excess }
    add_excess(edit series.excesses[rung], Excess { total: tally.excess, worst_day })
  }
}

const no_excess = Excess {
  total: 0,
  worst_day: WorstDay { date: time.Date.from_day_number(0), overloaded: 0, excess: 0 },
}

// The first day is closed last, so a tie has to be settled by the dates.
inline fn add_excess(edit sum: Excess, more: Excess) {
  sum.total += more.total
  (day, worst) = (more.worst_day, sum.worst_day)
  if day.excess > worst.excess or (day.excess == worst.excess and day.date < worst.date) {
    sum.worst_day = day
  }
}

// Leaves the draft empty.
pub fn Draft.finish(edit self) -> Series {
  for day in @open_days.take() { close_day(edit @series, day) }
  @series.monitored = @coverage.take()?.monitored else 0s
  replace(edit @series, Series {})
}
