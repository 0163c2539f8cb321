// Plain loops that find what the fast code has to. They keep every sample.
import time
import ./amounts { Amount, Resource, nan }
import ./history { Excess, History, Sample, Series, WorstDay }
import ./recorder { Method }

pub fn history_of(samples: [Sample], method: Method) -> History {
  in_order = samples.sorted_by(sample => sample.at)
  History {
    cpu: series_of(in_order, :cpu, method),
    memory: series_of(in_order, :memory, method),
    disk: series_of(in_order, :disk, method),
  }
}

type Timed { at: Moment, load: Amount, span: Duration }
type Day { date: time.Date, loads: List<Amount> }

fn series_of(in_order: [Sample], resource: Resource, method: Method) -> Series {
  readings = readings_of(in_order, resource, method.interval)
  var series = Series { readings: readings.size }, days = List<Day>()
  for reading in readings {
    date = time.date(reading.at)
    if days.last()?.date != date { days.push(Day { date, loads: [] }) }
    days[days.size - 1].loads.push(reading.load)
    series.peak = max(series.peak, reading.load)
    series.monitored += reading.span
    series.last_reading = reading.at
  }

  if resource is :memory and not method.has_details { return series }

  ladder = method.ladders[Int(resource)]
  series.tight = ladder.comfortable
    .map(limit => readings.sum(it => if it.load > limit { it.span.micros() } else { 0 }))
    .filter(micros => micros > 0)
  series.overloaded = counts_above(days, ladder.capacities)
  if method.has_details {
    series.excesses = ladder.capacities.filter_map(capacity => excess_above(days, capacity))
  }

  series
}

fn readings_of(in_order: [Sample], resource: Resource, interval: Duration) -> List<Timed> {
  var readings = List<Timed>()
  for sample in in_order {
    if sample.value(resource) == nan
        and edit readings.last() is some(last)
        and last.at < sample.at {
      last.span = min(last.span, sample.at - last.at)
    }

    load = sample.load(resource) else continue
    if edit readings.last() is some(last) {
      if last.at == sample.at {
        last.load = max(last.load, load)
        continue
      }

      last.span = min(last.span, sample.at - last.at)
    }

    readings.push(Timed { at: sample.at, load, span: interval })
  }

  readings
}

fn counts_above(days: [Day], limits: [Amount]) -> List<Int> {
  limits.map(limit => days.sum(day => day.loads.count(load => load > limit))).filter(n => n > 0)
}

fn excess_above(days: [Day], capacity: Amount) -> Excess? {
  var total = 0, worst_day: WorstDay? = none
  for day in days {
    above = day.loads.filter(load => load > capacity)
    excess = above.sum(load => Int(load - capacity))
    total += excess
    if excess > (worst_day?.excess else 0) {
      worst_day = WorstDay { day: day.date.day_number(), overloaded: above.size, excess }
    }
  }

  Excess { total, worst_day: try worst_day }
}
