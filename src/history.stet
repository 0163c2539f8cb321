// A server's samples, and the tallies that are all that's kept of them.
import time
import ./amounts { Amount, Value, Resource }
import ./model

pub data Sample { at: Moment, cpu: Value, memory: Value, disk: Value }

pub fn Sample.of(at: Moment, values: [Value; 3]) -> Sample {
  Sample { at, cpu: values[0], memory: values[1], disk: values[2] }
}

// They're in the order of `Resource.all`.
pub fn Sample.values(self) -> [Value; 3] { [@cpu, @memory, @disk] }

pub fn Sample.value(self, resource: Resource) -> Value {
  match resource {
    :cpu => @cpu
    :memory => @memory
    :disk => @disk
  }
}

// It's none unless a load was recorded.
pub fn Sample.load(self, resource: Resource) -> Amount? { Amount.of(@value(resource)) }

// The day in UTC. A time outside the calendar counts as its first or last day.
pub inline fn day_of(at: Moment) -> time.DayNumber {
  claim result == time.date(at).day_number()

  at.micros().floor_div(24h.micros()).clamp(-719_528, 2_932_896)
}

// The longest time that one sample can stand for.
pub type Interval = Duration where 0s < it <= 24h, "has to be above 0 and at most 24h"

pub data WorstDay { day: time.DayNumber, overloaded: Int, excess: Int }

// How far above a capacity the readings were in all, in thousandths. The worst day has the greatest
// excess, and is the earliest of those that tie.
pub data Excess { total: Int, worst_day: WorstDay }

// One resource's tallies, in which gaps count for nothing. The lists have an item for each rung of
// the resource's ladder, but stop at the first rung that no reading was above. Without the
// details, memory's are empty.
pub data Series {
  readings: Int = 0,
  peak: Amount = 0,  // 0 if there are no readings
  monitored: Duration = 0s,
  last_reading: Moment? = none,
  tight: List<Int> = [],        // microseconds that readings above the comfortable load stand for
  overloaded: List<Int> = [],   // readings above the capacity
  excesses: List<Excess> = [],  // empty unless the details were asked for
}

pub fn Series.tight_on(self, rung: Size) -> Int { @tight.get(rung) else 0 }

// It's in hundredths of a percent of the history, rounded up, and is none if there's no history.
pub fn Series.tight_share(self, rung: Size) -> Int? {
  @tight_on(rung).mul_div(10_000, @monitored.micros(), :ceiling)
}

pub fn Series.overloaded_on(self, rung: Size) -> Int { @overloaded.get(rung) else 0 }

pub data History { cpu: Series, memory: Series, disk: Series }

pub fn History.series(self, resource: Resource) -> read Series {
  match resource {
    :cpu => @cpu
    :memory => @memory
    :disk => @disk
  }
}

// A run's counts are narrower than the sums that they're added to.
pub trait Count { widened(self) -> Int }

pub Int is Count {
  fn widened(self) -> Int { self }
}

pub i32 is Count {
  fn widened(self) -> Int { Int(self) }
}

pub inline fn add_counts<T: Count + Plain>(edit sums: List<Int>, more: [T]) {
  claim model.is_sum(sums, old sums, more.map(count => count.widened()))

  grow(edit sums, more.size, 0)
  for rung, count in more { sums[rung] += count.widened() }
}

// There are lists like these for every server, so they get no spare room.
pub inline fn grow<T: Plain>(edit list: List<T>, size: Size, item: T) {
  claim list.size == max(size, old list.size)
  claim every at in 0..list.size {
    identical(list[at], if at < old list.size { (old list)[at] } else { item })
  }

  if size > list.size {
    list.reserve_exact(size - list.size)
    list.grow_to(size, item)
  }
}
