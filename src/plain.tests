// Plain loops that find what the fast code has to. They keep every sample.
import time
import ./amounts { Amount, Resource }
import ./history { Excess, History, Sample, Series, WorstDay }
import ./recorder { Method }

pub fn history_of(samples: [Sample], method: Method) -> History {
  in_order = samples.sorted_by(sample => sample.at)
  History {
    cpu: series_of(in_order, :cpu, method),
    memory: series_of(in_order, :memory, method),
    disk: series_of(in_order, :disk, method),
  }
}

type Day { date: time.Date, loads: List<Amount> }

fn series_of(in_order: [Sample], resource: Resource, method: Method) -> Series {
  var series = Series {}, days = List<Day>(), previous: Moment? = none
  for sample in in_order {
    load = sample.load(resource) else continue
    series.peak = max(series.peak, load)
    if previous == sample.at {
      edit loads = days[days.size - 1].loads
      loads[loads.size - 1] = max(loads[loads.size - 1], load)
      continue
    }

    date = time.date(sample.at)
    if days.last()?.date != date { days.push(Day { date, loads: [] }) }
    days[days.size - 1].loads.push(load)
    series.readings += 1
    series.monitored += match previous {
      some(before) => min(sample.at - before, method.interval)
      none => method.interval
    }

    previous = sample.at
  }

  if resource is :memory and not method.has_details { return series }

  ladder = method.ladders[Int(resource)]
  series.tight = counts_above(days, ladder.comfortable)
  series.overloaded = counts_above(days, ladder.capacities)
  if method.has_details {
    series.excesses = ladder.capacities.filter_map(capacity => excess_above(days, capacity))
  }

  series
}

fn counts_above(days: [Day], limits: [Amount]) -> List<Int> {
  limits.map(limit => days.sum(day => day.loads.count(load => load > limit))).filter(n => n > 0)
}

fn excess_above(days: [Day], capacity: Amount) -> Excess? {
  var total = 0, worst_day: WorstDay? = none
  for day in days {
    above = day.loads.filter(load => load > capacity)
    excess = above.sum(load => Int(load - capacity))
    total += excess
    if excess > (worst_day?.excess else 0) {
      worst_day = WorstDay { day: day.date.day_number(), overloaded: above.size, excess }
    }
  }

  Excess { total, worst_day: try worst_day }
}
