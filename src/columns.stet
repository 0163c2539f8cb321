// Tallies a run of readings against many limits. The run is laid out in 18 rows of 16, and each
// column is sorted. Then 16 limits at a time, one in each lane of a vector, find how many of each
// column's readings are above them. That takes five comparisons, where a plain loop takes 18.
import cpu/simd512
import ./amounts { Amount, Reading, max_amount }

pub const lanes = 16
const depth = 18

// A day of five-minute samples.
pub const run_size = depth * lanes

// Some readings of one resource, filled up with gaps.
pub type Loads = [Reading; run_size]

// Up to this peak, a run's total fits in a lane.
pub const max_peak = ((1 << 31) - 1) / run_size

// Each column is cut into six triples, from its least readings up, and is stored as four tables of
// eight. These have an item for each triple, and then two for triples that are above every limit.
const highs = 0
const lows = 8
const middles = 16
const totals = 24  // of the triple and those above it

pub type Columns { tables: [[i32; 32]; lanes] = [[0; 32]; lanes] }

pub fn Columns.new() -> Columns { Columns {} }

// Batcher's merge-exchange sort. A round compares each row that has `wanted` at `bit` with the one
// that's `distance` further on.
const rounds = [
  (16, 0, 16),
  (8, 0, 8),
  (8, 8, 8),
  (4, 0, 4),
  (4, 4, 12),
  (4, 4, 4),
  (2, 0, 2),
  (2, 2, 14),
  (2, 2, 6),
  (2, 2, 2),
  (1, 0, 1),
  (1, 1, 15),
  (1, 1, 7),
  (1, 1, 3),
  (1, 1, 1),
]

// No load may be above `max_peak`.
pub simd fn Columns.fill(edit self, loads: Loads) {
  simd512.enable()
  var rows = [[i32(0); lanes]; depth]
  for row in 0..depth {
    for k in 0..lanes { rows[row][k] = loads[row * lanes + k] }
  }

  for round in 0..rounds.size {
    (bit, wanted, distance) = rounds[round]
    for row in 0..depth {
      if (row & bit) == wanted and row + distance < depth {
        for k in 0..lanes {
          (a, b) = (rows[row][k], rows[row + distance][k])
          (rows[row][k], rows[row + distance][k]) = (min(a, b), max(a, b))
        }
      }
    }
  }

  // No total can overflow, given `max_peak`.
  var items = [[i32(max_amount); lanes]; 32]
  for k in 0..lanes { items[totals + 6][k] = 0 }
  for triple in reverse 0..6 {
    for k in 0..lanes {
      (low, middle, high) = (rows[triple * 3][k], rows[triple * 3 + 1][k], rows[triple * 3 + 2][k])
      items[lows + triple][k] = low
      items[middles + triple][k] = middle
      items[highs + triple][k] = high
      items[totals + triple][k] = items[totals + triple + 1][k] +% low +% middle +% high
    }
  }

  for half in 0..2 {
    for column in 0..lanes {
      for k in 0..16 {
        @tables[column][half * 16 + k] = items[half * 16 + k][column]
      }
    }
  }
}

// Each count is set to the number of readings that are above its limit.
pub simd fn Columns.count_above(self, limits: [Amount], edit counts: [i32]) {
  require limits.size >= counts.size

  simd512.enable()
  for first in 0..counts.size by lanes {
    size = min(lanes, counts.size - first)
    (above, _) = @search(limits[first..][..size], false)
    counts[first..][..size].copy_from(above[..size])
  }
}

// It also sets each excess to how far above the limit those readings are in all.
pub simd fn Columns.tally_above(self, limits: [Amount], edit counts: [i32], edit excesses: [Int]) {
  require limits.size >= counts.size, excesses.size == counts.size

  simd512.enable()
  for first in 0..counts.size by lanes {
    size = min(lanes, counts.size - first)
    (above, sums) = @search(limits[first..][..size], true)
    counts[first..][..size].copy_from(above[..size])
    for k in 0..size {
      excesses[first + k] = Int(sums[k]) - Int(above[k]) * limits[first + k]
    }
  }
}

// Returns the number of readings above each limit, and if it's wanted, their sum.
inline fn Columns.search(
  self,
  some_limits: [Amount],
  wants_sums: Bool,
) -> ([i32; lanes], [i32; lanes]) {
  require some_limits.size <= lanes

  var limits: [Amount; lanes] = [0; lanes]
  limits[..some_limits.size].copy_from(some_limits)

  // These count what's not above the limits.
  var triples = [i32(0); lanes], singles = [i32(0); lanes], sums = [i32(0); lanes]
  for column in 0..lanes {
    // Only eight items of each are used, but a whole vector can be looked in without widening it.
    var high = [i32(0); 16], low = [i32(0); 16], middle = [i32(0); 16]
    for k in 0..16 { high[k] = @tables[column][highs + k] }
    for k in 0..16 { low[k] = @tables[column][lows + k] }
    for k in 0..16 { middle[k] = @tables[column][middles + k] }
    (second, fourth, sixth) =
      (@tables[column][highs + 1], @tables[column][highs + 3], @tables[column][highs + 5])
    for k in 0..lanes {
      limit = limits[k]
      half: i32 = if fourth <= limit { 4 } else { 0 }
      quarter = if (if fourth <= limit { sixth } else { second }) <= limit {
        half + 2
      } else {
        half
      }

      triple = if high[quarter] <= limit { quarter + 1 } else { quarter }
      triples[k] += triple
      if wants_sums { sums[k] +%= middle[triple + (totals - middles)] }
      if low[triple] <= limit {
        (singles[k], sums[k]) = (singles[k] + 1, sums[k] -% low[triple])
      }

      if middle[triple] <= limit {
        (singles[k], sums[k]) = (singles[k] + 1, sums[k] -% middle[triple])
      }
    }
  }

  var above = [i32(0); lanes]
  for k in 0..lanes { above[k] = run_size - (triples[k] * 3 + singles[k]) }
  (above, sums)
}
