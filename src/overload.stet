// The hot loops, which compare a run of readings with what each machine can carry.
import cpu/simd512
import ./amounts { Amount, Reading, gap, max_amount }

// A day of five-minute samples, which is 18 of the widest vectors.
pub const run_size = 288

pub type RunSize = Int where 0 <= it <= run_size

// Some readings of one resource. They lie side by side, and gaps fill up the last vector.
pub type Run {
  loads: [Reading; run_size] = [gap; run_size],
  size: RunSize = 0,
  pub readonly readings: Int = 0,
  pub readonly peak: Amount = 0,
  least: Amount = 0,
  total: Int = 0,
}

pub fn Run.new() -> Run { Run {} }

// Takes one column of some rows.
pub simd fn Run.fill(edit self, rows: [[Reading; 3]], column: Int) {
  require rows.size <= run_size, 0 <= column < 3

  simd512.enable()
  @size = rows.size.round_up(16)
  for at, row in rows { @loads[at] = row[column] }
  @loads[rows.size..@size].fill(gap)

  var readings: i32 = 0, peak: Amount = 0, least: Amount = max_amount, low: i32 = 0, high: i32 = 0
  for load in @loads[..@size] {
    readings += if load > gap { 1 } else { 0 }
    peak = max(peak, load)
    least = min(least, if load > gap { load } else { max_amount })
    low += max(load, 0) & 0xffff
    high += max(load, 0) >> 16
  }

  (@readings, @peak, @least, @total) = (readings, peak, least, Int(high) * 0x1_0000 + low)
}

// Returns how many of the rising limits have a reading above them.
fn Run.reach(self, limits: [Amount]) -> Size { limits.partition_point(limit => limit < @peak) }

// Adds the number of readings above each of the rising limits to its count.
pub simd fn Run.count_above(self, limits: [Amount], edit counts: List<Int>) {
  simd512.enable()
  reach = @reach(limits)
  grow(edit counts, reach, 0)
  for rung in 0..reach {
    limit = limits[rung]
    counts[rung] += if limit < @least { @readings } else { count(@loads[..@size], limit) }
  }
}

pub data Tally {
  overloaded: Int = 0,  // readings above the capacity
  excess: Int = 0,      // how far above the capacity they were in all, in thousandths
}

pub fn Tally.add(edit self, other: Tally) {
  @overloaded += other.overloaded
  @excess += other.excess
}

// Adds the readings above each of the rising capacities to its tally.
pub simd fn Run.tally_above(self, capacities: [Amount], edit tallies: List<Tally>) {
  simd512.enable()
  reach = @reach(capacities)
  grow(edit tallies, reach, Tally {})
  for rung in 0..reach {
    capacity = capacities[rung]
    tallies[rung].add(
      if capacity < @least {
        Tally { overloaded: @readings, excess: @total - @readings * capacity }
      } else {
        tally(@loads[..@size], capacity)
      }
    )
  }
}

// There are lists like these for every server, so they get no spare room.
pub inline fn grow<T: Plain>(edit list: List<T>, size: Size, item: T) {
  from item

  if size > list.size {
    list.reserve_exact(size - list.size)
    list.grow_to(size, item)
  }
}

inline fn count(loads: [Reading], limit: Amount) -> i32 {
  require loads.size <= run_size
  claim result == loads.count(load => load > limit)

  var above: i32 = 0
  for load in loads {
    above += if load > limit { 1 } else { 0 }
  }

  above
}

// The excess is added up in two halves, so that every sum stays in 32-bit lanes.
inline fn tally(loads: [Reading], capacity: Amount) -> Tally {
  require loads.size <= run_size

  var overloaded: i32 = 0, excess_low: i32 = 0, excess_high: i32 = 0
  for load in loads {
    overloaded += if load > capacity { 1 } else { 0 }
    excess = max(load - capacity, 0)
    excess_low += excess & 0xffff
    excess_high += excess >> 16
  }

  Tally { overloaded, excess: Int(excess_high) * 0x1_0000 + excess_low }
}
