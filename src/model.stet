// What a history has to say, as plain loops over all of a server's samples. Only claims use this.
part proofs/model

import time
import ./amounts { Amount, Value, Resource, blank, nan }
import ./history { Excess, History, Interval, Sample, Series }
import ./ladder { Ladder }
import ./overload { Level }
import ./recorder { Method }

// Every figure in the history is what plain loops would find in these samples, in any order.
pub spec fn is_true_to(history: History, samples: [Sample], method: Method) -> Bool {
  every resource: Resource {
    describes(history.series(resource), events_in(samples, resource), plan_for(method, resource))
  }
}

// What a method tallies of one resource.
pub spec data Plan { ladder: Ladder, level: Level, interval: Interval }

pub spec fn plan_for(method: Method, resource: Resource) -> Plan {
  Plan {
    ladder: method.ladders[Int(resource)],
    level: method.level(resource),
    interval: method.interval,
  }
}

pub spec fn describes(series: Series, events: [Point], plan: Plan) -> Bool {
  loads = loads_of(events)
  series.readings == total(loads, :count(nan))
    and is_peak(series.peak, loads)
    and series.monitored.micros() == monitored(events, plan.interval)
    and series.last_reading == last_reading(events)
    and are_times(series.tight, end_of_time, events, plan)
    and (if plan.level is :peak {
      series.overloaded.is_empty()
    } else {
      are_counts(series.overloaded, loads, plan.ladder.capacities)
    })
    and if plan.level is :excesses {
      are_excesses(series.excesses, events, plan.ladder.capacities)
    } else {
      series.excesses.is_empty()
    }
}

// One resource's load at an instant, or a NaN, or a blank.
pub spec data Point { at: Moment, load: Value }

pub spec fn points_of(samples: [Sample], resource: Resource) -> [Point] {
  samples.map(sample => Point { at: sample.at, load: sample.value(resource) })
}

pub spec fn loads_of(points: [Point]) -> [Int] { points.map(point => Int(point.load)) }

pub spec fn events_in(samples: [Sample], resource: Resource) -> [Point] {
  events_of(points_of(samples, resource))
}

// An *event* is a reading or a NaN. There's one for each instant that isn't blank, and they're in
// order of time. A NaN only ends the reading before it: it's below every limit, so it adds to no
// total.
pub spec fn events_of(points: [Point]) -> [Point] {
  last = points.last() else return []
  others = events_of(points[..points.size - 1])
  if last.load == blank { return others }

  others.filter(other => other.at < last.at)
    + [Point { at: last.at, load: highest(points, last.at) }]
    + others.filter(other => other.at > last.at)
}

// The highest load at an instant. If it has none, that's a NaN or else a blank.
pub spec fn highest(points: [Point], at: Moment) -> Value {
  claim every point in points { point.at != at or point.load <= result }
  claim result == blank or any point in points { point.at == at and point.load == result }

  last = points.last() else return blank
  max(highest(points[..points.size - 1], at), if last.at == at { last.load } else { blank })
}

// When the last event that isn't a NaN was taken.
pub spec fn last_reading(events: [Point]) -> Moment? {
  last = events.last() else return none
  if last.load > nan { last.at } else { last_reading(events[..events.size - 1]) }
}

// The microseconds that the readings above a limit stand for. Each one stands until the next event,
// and for one interval at most. After the last event comes `end`, which is in microseconds too.
pub spec fn time_until(end: Int, events: [Point], limit: Int, interval: Interval) -> Int {
  claim result == 0 or total(loads_of(events), :count(limit)) > 0

  last = events.last() else return 0
  time_until(last.at.micros(), events[..events.size - 1], limit, interval)
    + if last.load > limit { min(end - last.at.micros(), interval.micros()) } else { 0 }
}

// This is more than an interval after every moment.
pub const end_of_time = 1 << 60

// Here a reading with no event after it stands for a whole interval.
pub spec fn time_above(events: [Point], limit: Int, interval: Interval) -> Int {
  time_until(end_of_time, events, limit, interval)
}

// A duration can't be longer than about 36,000 years.
pub spec fn monitored(events: [Point], interval: Interval) -> Int {
  min(time_above(events, nan, interval), 1 << 60)
}

// Each rung has the time that its tight readings stand for. Those after the list have none.
pub spec fn are_times(tight: [Int], end: Int, events: [Point], plan: Plan) -> Bool {
  if plan.level is :peak { return tight.is_empty() }

  tight.size <= plan.ladder.comfortable.size and every rung, limit in plan.ladder.comfortable {
    if rung < tight.size {
      tight[rung] == time_until(end, events, limit, plan.interval)
    } else {
      total(loads_of(events), :count(limit)) == 0
    }
  }
}

// The peak of no loads is 0.
pub spec fn is_peak(peak: Int, loads: [Int]) -> Bool {
  every load in loads { load <= peak } and (peak == 0 or loads.has(peak))
}

// What to add up over some loads: how many are above a limit, or how far above it they are in all.
pub spec type Measure = count(Int) | excess(Int)

pub spec fn worth(load: Int, measure: Measure) -> Int {
  match measure {
    :count(limit) => if load > limit { 1 } else { 0 }
    :excess(limit) => if load > limit { load - limit } else { 0 }
  }
}

pub spec fn total(loads: [Int], measure: Measure) -> Int {
  claim result >= 0

  loads.sum(load => worth(load, measure))
}

pub spec fn total_on(day: Int, events: [Point], measure: Measure) -> Int {
  claim result >= 0

  events.sum(event => if history.day_of(event.at) == day { worth(event.load, measure) } else { 0 })
}

// The list stops at the first limit that no load is above.
pub spec fn are_counts(counts: [Int], loads: [Int], limits: [Amount]) -> Bool {
  counts.size <= limits.size and every rung, limit in limits {
    if rung < counts.size {
      0 < counts[rung] == total(loads, :count(limit))
    } else {
      total(loads, :count(limit)) == 0
    }
  }
}

// So does this one.
pub spec fn are_excesses(excesses: [Excess], events: [Point], capacities: [Amount]) -> Bool {
  excesses.size <= capacities.size and every rung, capacity in capacities {
    if rung < excesses.size {
      is_excess(excesses[rung], events, capacity)
    } else {
      total(loads_of(events), :count(capacity)) == 0
    }
  }
}

// No day has more excess than the worst, and no earlier day has as much.
pub spec fn is_excess(excess: Excess, events: [Point], capacity: Amount) -> Bool {
  worst = excess.worst_day
  excess.total == total(loads_of(events), :excess(capacity))
    and worst.overloaded == total_on(worst.day, events, :count(capacity))
    and 0 < worst.excess == total_on(worst.day, events, :excess(capacity))
    and every day: time.DayNumber {
      other = total_on(day, events, :excess(capacity))
      other < worst.excess or (other == worst.excess and day >= worst.day)
    }
}

// The harm that a history mustn't do: it never hides a recorded load, and only a recorded load can
// add a reading or history.
pub proof fn gaps_count_for_nothing(
  history: History,
  samples: [Sample],
  method: Method,
  resource: Resource,
) {
  require is_true_to(history, samples, method)

  spec series = history.series(resource)
  claim every sample in samples {
    if sample.load(resource) is some(load) { load <= series.peak }
  }

  claim series.peak == 0 or any sample in samples { sample.load(resource) == series.peak }
  claim series.readings <= samples.count(sample => sample.load(resource) is not none)
  claim series.monitored.micros() <= series.readings * method.interval.micros()

  points = points_of(samples, resource)
  events = events_of(points)
  events_merge(points)
  peak_is_kept(events, points, series.peak)

  readings_are_recorded(points)
  covers_an_interval_each(end_of_time, events, method.interval)
}

// No NaN, blank or order of rows makes a resource's last reading look earlier or later than it was.
pub proof fn last_reading_is_the_latest_load(
  history: History,
  samples: [Sample],
  method: Method,
  resource: Resource,
) {
  require is_true_to(history, samples, method)

  spec found = history.series(resource).last_reading
  claim every sample in samples {
    if sample.load(resource) is not none { found is some(last) and sample.at <= last }
  }

  claim if found is some(last) {
    any sample in samples { sample.at == last and sample.load(resource) is not none }
  }

  points = points_of(samples, resource)
  events_merge(points)
  last_reading_is_kept(events_of(points), points)
}

// The load that stands for this microsecond, which is the latest event's if that's recent enough.
// It's `nan` in a gap.
pub spec fn load_at(micros: Int, events: [Point], interval: Interval) -> Value {
  last = events.last() else return nan
  if last.at.micros() > micros { return load_at(micros, events[..events.size - 1], interval) }

  if micros - last.at.micros() < interval.micros() { max(last.load, nan) } else { nan }
}

// Counts the microseconds before `end` whose load is above the limit, one by one.
pub spec fn micros_above(end: Int, events: [Point], limit: Int, interval: Interval) -> Int {
  decreases end + end_of_time

  if end <= -end_of_time { return 0 }
  micros_above(end - 1, events, limit, interval)
    + worth(load_at(end - 1, events, interval), :count(limit))
}

// No gap counts as history, or as time at any load, and no other time is left out or counted twice.
pub proof fn time_is_what_readings_stand_for(points: [Point], limit: Int, interval: Interval) {
  require limit >= nan

  spec events = events_of(points)
  claim time_above(events, limit, interval) == micros_above(end_of_time, events, limit, interval)

  events_merge(points)
  micros_add_up(end_of_time, events, limit, interval)
}

// The same load stands for every microsecond of both, and they have the same gaps.
pub spec fn are_same_load(a: [Point], b: [Point], interval: Interval) -> Bool {
  every micros in -end_of_time..end_of_time {
    load_at(micros, a, interval) == load_at(micros, b, interval)
  }
}
