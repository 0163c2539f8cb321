// Turns one server's samples into a series of readings for each resource.
import time
import ./amounts { Amount, Reading, Resource, gap }
import ./overload { Limits, Tally }

// A load of none is a gap in monitoring.
pub data Sample { at: Moment, cpu: Amount?, memory: Amount?, disk: Amount? }

pub fn Sample.of(at: Moment, readings: [Reading; 3]) -> Sample {
  Sample {
    at,
    cpu: Amount.of(readings[0]),
    memory: Amount.of(readings[1]),
    disk: Amount.of(readings[2]),
  }
}

// They're in the order of `Resource.all`.
pub fn Sample.readings(self) -> [Reading; 3] { [@cpu else gap, @memory else gap, @disk else gap] }

pub fn Sample.load(self, resource: Resource) -> Amount? {
  match resource {
    :cpu => @cpu
    :memory => @memory
    :disk => @disk
  }
}

pub fn Sample.set_load(edit self, resource: Resource, load: Amount) {
  match resource {
    :cpu => @cpu = load
    :memory => @memory = load
    :disk => @disk = load
  }
}

// The longest time that one sample can vouch for.
pub type Interval = Duration where 0s < it <= 24h, "has to be above 0 and at most 24h"

// The readings of one day in UTC, which lie side by side for the vector loop.
type Day { date: time.Date, loads: List<Amount> }

// One resource's readings. Gaps aren't stored, so no tally can take one for idle time.
pub type Series {
  days: List<Day>,
  pub readonly readings: Int,
  pub readonly peak: Amount,  // 0 if there are no readings
  pub readonly monitored: Duration,
}
  claim every day in @days {
    every load in day.loads { load <= @peak }
  }

// The peak is at least every recorded load, and only a recorded load can add a reading or history.
pub spec fn Series.is_true_to(
  self,
  samples: [Sample],
  resource: Resource,
  interval: Interval,
) -> Bool {
  every sample in samples {
    if sample.load(resource) is some(load) { load <= @peak }
  }
    and 0 <= @readings <= samples.count(sample => sample.load(resource) is not none)
    and @monitored.micros() <= @readings * interval.micros()
}

pub data History { cpu: Series, memory: Series, disk: Series }

// The samples may be in any order.
pub fn History.of(take samples: List<Sample>, interval: Interval) -> History {
  claim result.cpu.is_true_to(old samples, :cpu, interval)
  claim result.memory.is_true_to(old samples, :memory, interval)
  claim result.disk.is_true_to(old samples, :disk, interval)

  if not is_in_order(samples) { samples.sort_by_int(sample => sample.at.micros()) }
  History {
    cpu: Series.of(samples, :cpu, interval),
    memory: Series.of(samples, :memory, interval),
    disk: Series.of(samples, :disk, interval),
  }
}

pub fn History.series(self, resource: Resource) -> read Series {
  match resource {
    :cpu => @cpu
    :memory => @memory
    :disk => @disk
  }
}

fn is_in_order(samples: [Sample]) -> Bool {
  every i in 1..samples.size { samples[i - 1].at <= samples[i].at }
}

// The samples are in order of time.
fn Series.of(samples: [Sample], resource: Resource, interval: Interval) -> Series {
  claim result.is_true_to(samples, resource, interval)

  var days = List<Day>(), readings = 0, peak: Amount = 0, monitored = 0s
  var previous: Moment? = none, day_end = Moment.epoch()
  for sample in samples {
    load = sample.load(resource) else continue
    peak = max(peak, load)
    if previous == sample.at {
      // Exports often overlap. Counting a repeat would let idle readings dilute the busy ones.
      edit loads = days[days.size - 1].loads
      loads[loads.size - 1] = max(loads[loads.size - 1], load)
      continue
    }

    if previous is none or sample.at >= day_end {
      date = time.date(sample.at)
      days.push(Day { date, loads: [] })
      day_end = date.start_of_day() + 24h
    }

    days[days.size - 1].loads.push(load)
    readings += 1
    monitored += if previous is some(before) { min(sample.at - before, interval) } else { interval }
    previous = sample.at
  }

  Series { days, readings, peak, monitored }
}

pub data WorstDay { date: time.Date, overloaded: Int, excess: Int }

// The worst day has the greatest excess, and is the earliest of those that tie.
pub data Overloads { total: Tally = Tally {}, worst_day: WorstDay? = none }

spec fn Day.count_above(self, limit: Amount) -> Int { @loads.count(load => load > limit) }

spec fn Day.excess_above(self, limit: Amount) -> Int {
  @loads.sum(load => if load > limit { load - limit } else { 0 })
}

// What plain loops over the days' readings would find.
spec fn Overloads.describes(self, days: [Day], limits: Limits) -> Bool {
  @total.tight == days.sum(day => day.count_above(limits.comfortable))
    and @total.overloaded == days.sum(day => day.count_above(limits.capacity))
    and @total.excess == days.sum(day => day.excess_above(limits.capacity))
    and every day in days {
      day.excess_above(limits.capacity) <= (@worst_day?.excess else 0)
    }
    and if @worst_day is some(worst) {
      worst.excess > 0 and any day in days {
        worst.date == day.date
          and worst.overloaded == day.count_above(limits.capacity)
          and worst.excess == day.excess_above(limits.capacity)
      }
    }
}

pub spec fn Series.has_overloads(self, found: Overloads, limits: Limits) -> Bool {
  found.describes(@days, limits)
}

pub fn Series.overloads(self, limits: Limits) -> Overloads {
  claim @has_overloads(result, limits)

  var found = Overloads {}
  if @peak <= min(limits.comfortable, limits.capacity) { return found }

  for day in @days {
    tally = overload.tally(day.loads, limits)
    found.total.add(tally)
    if tally.excess > (found.worst_day?.excess else 0) {
      found.worst_day = WorstDay {
        date: day.date,
        overloaded: tally.overloaded,
        excess: tally.excess,
      }
    }
  }

  found
}
