// Tallies a run of values against many limits. The run is laid out in 18 rows of 16, and each
// column is sorted. Then 16 limits at a time, one in each lane of a vector, find how many of each
// column's values are above them. That takes five comparisons, where a plain loop takes 18.
part proofs/sorted_run

import cpu/simd512
import ./amounts { Amount, Value, blank, max_amount }
import ./model { Measure, total }

pub const lanes = 16
const depth = 18

// A day of five-minute samples.
pub const run_size = depth * lanes

// Some values of one resource, filled up with blanks.
pub type Loads = [Value; run_size]

// Up to this peak, a run's total fits in a lane.
pub const max_peak = ((1 << 31) - 1) / run_size

// Each column is cut into six triples, from its least values up, and is stored as four tables of
// eight. These have an item for each triple, and then two for triples that are above every limit.
const highs = 0
const lows = 8
const middles = 16
const totals = 24  // of the triple and those above it

type Table = [i32; 32]
type Rows = [[i32; lanes]; depth]

pub type SortedRun {
  tables: [Table; lanes] = [[0; 32]; lanes],
  pub readonly loads: ProofOnly<Loads> = proof_only([blank; run_size]),  // what it was filled with
}

// Each table has a column of the loads, in order.
pub spec fn SortedRun.is_filled(self) -> Bool {
  opaque
  every column in 0..lanes {
    is_table_of(@tables[column], column_of(@loads, column, depth))
  }
}

pub fn SortedRun.new() -> SortedRun { SortedRun {} }

// Batcher's merge-exchange sort. A round compares each row that has `wanted` at `bit` with the one
// that's `distance` further on.
const rounds = [
  (16, 0, 16),
  (8, 0, 8),
  (8, 8, 8),
  (4, 0, 4),
  (4, 4, 12),
  (4, 4, 4),
  (2, 0, 2),
  (2, 2, 14),
  (2, 2, 6),
  (2, 2, 2),
  (1, 0, 1),
  (1, 1, 15),
  (1, 1, 7),
  (1, 1, 3),
  (1, 1, 1),
]

pub simd fn SortedRun.fill(edit self, loads: Loads) {
  proved require every load in loads { load <= max_peak }
  claim @is_filled() and @loads == loads

  simd512.enable()
  var rows: Rows = [[0; lanes]; depth]
  for row in 0..depth {
    for k in 0..lanes { rows[row][k] = loads[row * lanes + k] }
  }

  prove every k in 0..lanes { lane(rows, k) == column_of(loads, k, depth) }
  sort_lanes(edit rows)
  items = table_items(rows)
  transpose(items, edit @tables)
  @loads = proof_only(loads)
  prove every k in 0..lanes { is_table_of(@tables[k], column_of(loads, k, depth)) } by {
    table_has_column(@tables[k], lane(rows, k), column_of(loads, k, depth))
  }
}

inline fn sort_lanes(edit rows: Rows) {
  claim every k in 0..lanes {
    lane(rows, k).is_sorted() and is_permutation(lane(rows, k), lane(old rows, k))
  }

  for round in 0..rounds.size {
    invariant every k in 0..lanes { is_ordered_by(lane(rows, k), round) }
    invariant every k in 0..lanes { is_permutation(lane(rows, k), lane(old rows, k)) }

    spec before = rows
    play_round(edit rows, round)
    prove every k in 0..lanes { is_ordered_by(lane(rows, k), round + 1) } by {
      round_adds_order(lane(before, k), lane(rows, k), round)
    }
  }
}

inline fn play_round(edit rows: Rows, round: Size) {
  require round < rounds.size
  claim every k in 0..lanes {
    is_after_round(lane(rows, k), lane(old rows, k), round, depth)
  }

  claim every k in 0..lanes { is_permutation(lane(rows, k), lane(old rows, k)) }

  (bit, wanted, distance) = rounds[round]
  for row in 0..depth {
    invariant every k in 0..lanes { is_after_round(lane(rows, k), lane(old rows, k), round, row) }
    invariant every k in 0..lanes { is_permutation(lane(rows, k), lane(old rows, k)) }

    spec before = rows
    if (row & bit) == wanted and row + distance < depth { exchange(edit rows, row, row + distance) }
    prove every k in 0..lanes {
      is_after_round(lane(rows, k), lane(old rows, k), round, row + 1)
    } by {
      round_goes_on(lane(rows, k), lane(before, k), lane(old rows, k), round, row)
    }
  }
}

inline fn exchange(edit rows: Rows, low: Size, high: Size) {
  require low < high < depth
  claim every k in 0..lanes { lane(rows, k) == exchanged(lane(old rows, k), low, high) }

  for k in 0..lanes {
    invariant every j in 0..lanes {
      every row in 0..depth {
        rows[row][j]
          == if j < k { exchanged(lane(old rows, j), low, high)[row] } else { (old rows)[row][j] }
      }
    }

    (a, b) = (rows[low][k], rows[high][k])
    (rows[low][k], rows[high][k]) = (min(a, b), max(a, b))
  }
}

// Each lane of the result is a column's table.
inline fn table_items(rows: Rows) -> [[i32; lanes]; 32] {
  proved require every k in 0..lanes { are_small(lane(rows, k)) }
  claim every k in 0..lanes { lays_out_from(lane(result, k), lane(rows, k), 0) }

  // No total can overflow, given `max_peak`.
  var items = [[i32(max_amount); lanes]; 32]
  items[totals + 6] = [0; lanes]
  for triple in reverse 0..6 {
    invariant every k in 0..lanes { lays_out_from(lane(items, k), lane(rows, k), triple) }

    spec before = items
    for k in 0..lanes {
      invariant every j in 0..lanes {
        every at in 0..32 {
          items[at][j]
            == if j < k {
              with_triple(lane(before, j), lane(rows, j), triple)[at]
            } else {
              before[at][j]
            }
        }
      }

      (low, middle, high) = (rows[triple * 3][k], rows[triple * 3 + 1][k], rows[triple * 3 + 2][k])
      proof triple_is_laid_out(lane(before, k), lane(rows, k), triple)
      items[lows + triple][k] = low
      items[middles + triple][k] = middle
      items[highs + triple][k] = high
      items[totals + triple][k] = items[totals + triple + 1][k] +% low +% middle +% high
    }

    prove every k in 0..lanes { lays_out_from(lane(items, k), lane(rows, k), triple) } by {
      triple_is_laid_out(lane(before, k), lane(rows, k), triple)
      prove lane(items, k) == with_triple(lane(before, k), lane(rows, k), triple)
    }
  }

  items
}

inline fn transpose(items: [[i32; lanes]; 32], edit tables: [Table; lanes]) {
  claim every column in 0..lanes {
    every at in 0..32 { tables[column][at] == items[at][column] }
  }

  for half in 0..2 {
    for column in 0..lanes {
      for k in 0..16 {
        invariant every j in 0..lanes {
          every at in 0..half * 16 + if j < column { 16 } else if j == column { k } else { 0 } {
            tables[j][at] == items[at][j]
          }
        }

        tables[column][half * 16 + k] = items[half * 16 + k][column]
      }
    }
  }
}

// Each count is set to the number of readings that are above its limit.
pub simd fn SortedRun.count_above(self, limits: [Amount], edit counts: [i32]) {
  require limits.size >= counts.size
  proved require @is_filled(), every at in 0..counts.size { limits[at] <= max_peak }
  claim every at in 0..counts.size { counts[at] == total(@loads, :count(limits[at])) }

  simd512.enable()
  for first in 0..counts.size by lanes {
    size = min(lanes, counts.size - first)
    (above, _) = @search(limits[first..][..size], false)
    counts[first..][..size].copy_from(above[..size])
  }
}

// It also sets each excess to how far above the limit those readings are in all.
pub simd fn SortedRun.tally_above(
  self,
  limits: [Amount],
  edit counts: [i32],
  edit excesses: [Int],
) {
  require limits.size >= counts.size, excesses.size == counts.size
  proved require @is_filled(), every at in 0..counts.size { limits[at] <= max_peak }
  claim every at in 0..counts.size { counts[at] == total(@loads, :count(limits[at])) }
  claim every at in 0..counts.size { excesses[at] == total(@loads, :excess(limits[at])) }

  simd512.enable()
  for first in 0..counts.size by lanes {
    size = min(lanes, counts.size - first)
    (above, sums) = @search(limits[first..][..size], true)
    counts[first..][..size].copy_from(above[..size])
    for k in 0..size {
      excesses[first + k] = Int(sums[k]) - Int(above[k]) * limits[first + k]
    }
  }
}

// Returns the number of readings above each limit, and if it's wanted, their sum.
inline fn SortedRun.search(
  self,
  some_limits: [Amount],
  wants_sums: Bool,
) -> ([i32; lanes], [i32; lanes]) {
  require some_limits.size <= lanes
  proved require @is_filled(), every limit in some_limits { limit <= max_peak }
  claim every k, limit in some_limits { result.0[k] == total(@loads, :count(limit)) }
  claim if wants_sums {
    every k, limit in some_limits {
      result.1[k] == total(@loads, :excess(limit)) + limit * result.0[k]
    }
  }

  var limits: [Amount; lanes] = [0; lanes]
  limits[..some_limits.size].copy_from(some_limits)

  // These count what's not above the limits.
  var triples = [i32(0); lanes], singles = [i32(0); lanes], sums = [i32(0); lanes]
  for column in 0..lanes {
    invariant every k in 0..lanes {
      has_searched(@loads, column, limits[k], triples[k] * 3 + singles[k], sums[k], wants_sums)
    }

    spec table = @tables[column]

    // Only eight items of each are used, but a whole vector can be looked in without widening it.
    var high = [i32(0); 16], low = [i32(0); 16], middle = [i32(0); 16]
    for k in 0..16 { high[k] = @tables[column][highs + k] }
    for k in 0..16 { low[k] = @tables[column][lows + k] }
    for k in 0..16 { middle[k] = @tables[column][middles + k] }
    (second, fourth, sixth) =
      (@tables[column][highs + 1], @tables[column][highs + 3], @tables[column][highs + 5])
    for k in 0..lanes {
      invariant every j in 0..k {
        has_searched(
          @loads,
          column + 1,
          limits[j],
          triples[j] * 3 + singles[j],
          sums[j],
          wants_sums,
        )
      }

      limit = limits[k]
      half: i32 = if fourth <= limit { 4 } else { 0 }
      quarter = if (if fourth <= limit { sixth } else { second }) <= limit {
        half + 2
      } else {
        half
      }

      triple = if high[quarter] <= limit { quarter + 1 } else { quarter }
      prove triple == triples_up_to(table, limit)
      prove finds(table, column_of(@loads, column, depth), limit)
      triples[k] += triple
      if wants_sums { sums[k] +%= middle[triple + (totals - middles)] }
      if low[triple] <= limit {
        (singles[k], sums[k]) = (singles[k] + 1, sums[k] -% low[triple])
      }

      if middle[triple] <= limit {
        (singles[k], sums[k]) = (singles[k] + 1, sums[k] -% middle[triple])
      }
    }
  }

  var above = [i32(0); lanes]
  for k in 0..lanes { above[k] = run_size - (triples[k] * 3 + singles[k]) }
  prove every k, limit in some_limits {
    above[k] == total(@loads, :count(limit))
      and (not wants_sums or sums[k] == total(@loads, :excess(limit)) + limit * above[k])
  } by {
    columns_add_up(@loads, depth, :count(limit))
    columns_add_up(@loads, depth, :excess(limit))
  }

  (above, sums)
}
