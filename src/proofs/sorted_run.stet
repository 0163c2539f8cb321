// Why the rounds sort a column, and why a search of its table finds what a plain loop would.
part of sorted_run

spec fn lane(rows: [[i32; lanes]], k: Int) -> [Int] {
  require 0 <= k < lanes
  claim result.size == rows.size
  claim every row in 0..rows.size { result[row] == rows[row][k] }

  rows.map(row => Int(row[k]))
}

// The loads that fall in one column, in the first few rows.
spec fn column_of(loads: Loads, column: Int, rows: Int) -> [Int] {
  require 0 <= column < lanes, 0 <= rows <= depth
  claim result.size == rows
  claim every row in 0..rows { result[row] == loads[row * lanes + column] }

  if rows == 0 {
    []
  } else {
    column_of(loads, column, rows - 1) + [Int(loads[(rows - 1) * lanes + column])]
  }
}

// The total of the loads that are in the first few columns and the first few rows.
spec fn corner_total(loads: Loads, columns: Int, rows: Int, measure: Measure) -> Int {
  require 0 <= columns <= lanes, 0 <= rows <= depth

  if columns == 0 { return 0 }
  corner_total(loads, columns - 1, rows, measure)
    + total(column_of(loads, columns - 1, rows), measure)
}

proof fn corner_gains_row(loads: Loads, columns: Int, row: Int, measure: Measure) {
  require 0 <= columns <= lanes, 0 <= row < depth
  claim corner_total(loads, columns, row + 1, measure)
    == corner_total(loads, columns, row, measure)
      + total(loads[row * lanes..row * lanes + columns], measure)

  if columns > 0 { corner_gains_row(loads, columns - 1, row, measure) }
}

proof fn columns_add_up(loads: Loads, rows: Int, measure: Measure) {
  require 0 <= rows <= depth
  claim corner_total(loads, lanes, rows, measure) == total(loads[..rows * lanes], measure)

  if rows == 0 {} else {
    columns_add_up(loads, rows - 1, measure)
    corner_gains_row(loads, lanes, rows - 1, measure)
  }
}

spec fn exchanged(column: [Int], low: Int, high: Int) -> [Int] {
  require 0 <= low < high < column.size
  claim is_permutation(result, column)

  column
    .with_item_at(low, min(column[low], column[high]))
    .with_item_at(high, max(column[low], column[high]))
}

// Whether the round compares this row with a later one.
spec fn leads(round: Int, row: Int) -> Bool {
  require 0 <= round < rounds.size

  (bit, wanted, distance) = rounds[round]
  0 <= row and row + distance < depth and (row & bit) == wanted
}

// The round has made the comparisons that start in the first few rows.
spec fn is_after_round(after: [Int], before: [Int], round: Int, rows: Int) -> Bool {
  require 0 <= round < rounds.size

  distance = rounds[round].2
  after.size == before.size == depth and every row in 0..depth {
    after[row]
      == if row < rows and leads(round, row) {
        min(before[row], before[row + distance])
      } else if row - distance < rows and leads(round, row - distance) {
        max(before[row - distance], before[row])
      } else {
        before[row]
      }
  }
}

proof fn round_goes_on(next: [Int], after: [Int], before: [Int], round: Int, row: Int) {
  require 0 <= round < rounds.size, 0 <= row < depth, is_after_round(after, before, round, row)
  require next
    == if leads(round, row) { exchanged(after, row, row + rounds[round].2) } else { after }
  claim is_after_round(next, before, round, row + 1) by { cases round }
}

// What's known of a column after some rounds. Rows that are twice the last round's bit apart are in
// order, and so are those that it compared, and those that the first round for that bit compared.
spec fn is_ordered_by(column: [Int], rounds_done: Int) -> Bool {
  require 0 <= rounds_done <= rounds.size

  if column.size != depth { return false }
  if rounds_done == 0 { return true }

  (bit, wanted, distance) = rounds[rounds_done - 1]
  every row in 0..depth {
    (row + 2 * bit >= depth or column[row] <= column[row + 2 * bit])
      and ((row & bit) != 0 or row + bit >= depth or column[row] <= column[row + bit])
      and ((row & bit) != wanted
        or row + distance >= depth
        or column[row] <= column[row + distance])
  }
}

proof fn round_adds_order(before: [Int], after: [Int], round: Int) {
  require 0 <= round < rounds.size
  require is_ordered_by(before, round), is_after_round(after, before, round, depth)
  claim is_ordered_by(after, round + 1) by { cases round }
}

spec fn are_small(column: [Int]) -> Bool {
  every load in column { blank <= load <= max_peak }
}

// The table has the column's triples, from this one up.
spec fn lays_out_from(table: [Int], column: [Int], from: Int) -> Bool {
  table.size == 32
    and column.size == depth
    and 0 <= from
    and table[highs + 6] == table[lows + 6] == table[middles + 6] == max_amount
    and table[totals + 6] == 0
    and every triple in from..6 {
      table[lows + triple] == column[triple * 3]
        and table[middles + triple] == column[triple * 3 + 1]
        and table[highs + triple] == column[triple * 3 + 2]
        and table[totals + triple] == column[triple * 3..].sum()
    }
}

spec fn with_triple(table: [Int], column: [Int], triple: Int) -> [Int] {
  require table.size == 32, column.size == depth, 0 <= triple < 6

  (low, middle, high) = (column[triple * 3], column[triple * 3 + 1], column[triple * 3 + 2])
  table
    .with_item_at(lows + triple, low)
    .with_item_at(middles + triple, middle)
    .with_item_at(highs + triple, high)
    .with_item_at(totals + triple, table[totals + triple + 1] + low + middle + high)
}

proof fn triple_is_laid_out(table: [Int], column: [Int], triple: Int) {
  require 0 <= triple < 6, lays_out_from(table, column, triple + 1), are_small(column)
  claim lays_out_from(with_triple(table, column, triple), column, triple)
  claim blank * depth <= table[totals + triple + 1] <= (depth - 3) * max_peak

  prove column[triple * 3..].sum()
    == column[triple * 3]
      + column[triple * 3 + 1]
      + column[triple * 3 + 2]
      + column[triple * 3 + 3..].sum()
}

// How many triples a search passes over, as they aren't above the limit.
spec fn triples_up_to(table: [Int], limit: Int) -> Int {
  require table.size == 32
  claim 0 <= result <= 7

  half = if table[highs + 3] <= limit { 4 } else { 0 }
  quarter = if table[highs + half + 1] <= limit { half + 2 } else { half }
  if table[highs + quarter] <= limit { quarter + 1 } else { quarter }
}

// A search for this limit finds the number of the column's loads that are above it, and their sum.
spec fn finds(table: [Int], column: [Int], limit: Int) -> Bool {
  require table.size == 32

  triple = triples_up_to(table, limit)
  (low, middle) = (table[lows + triple], table[middles + triple])
  singles = (if low <= limit { 1 } else { 0 }) + (if middle <= limit { 1 } else { 0 })
  sum = table[totals + triple]
    - (if low <= limit { low } else { 0 })
    - (if middle <= limit { middle } else { 0 })
  depth - (triple * 3 + singles) == total(column, :count(limit))
    and sum == total(column, :excess(limit)) + limit * total(column, :count(limit))
    and 0 <= sum <= depth * max_peak
}

spec fn is_table_of(table: [Int], column: [Int]) -> Bool {
  table.size == 32 and every limit in 0..=max_peak { finds(table, column, limit) }
}

proof fn table_has_column(table: [Int], sorted: [Int], column: [Int]) {
  require lays_out_from(table, sorted, 0), sorted.is_sorted(), are_small(sorted)
  require is_permutation(sorted, column)
  claim is_table_of(table, column)

  prove every limit in 0..=max_peak { finds(table, column, limit) } by {
    search_finds(table, sorted, limit)
  }
}

proof fn search_finds(table: [Int], sorted: [Int], limit: Int) {
  require lays_out_from(table, sorted, 0), sorted.is_sorted(), are_small(sorted)
  require 0 <= limit <= max_peak
  claim finds(table, sorted, limit)

  triple = triples_up_to(table, limit)
  below = triple * 3
    + (if table[lows + triple] <= limit { 1 } else { 0 })
    + (if table[middles + triple] <= limit { 1 } else { 0 })
  prove every row in 0..depth { (sorted[row] <= limit) == (row < below) } by { cases triple }
  splits_at(sorted, below, limit)
  prove 0 <= sorted[below..].sum() <= depth * max_peak
}

proof fn splits_at(loads: [Int], below: Int, limit: Int) {
  require 0 <= below <= loads.size,
    every at in 0..loads.size { (loads[at] <= limit) == (at < below) }
  claim total(loads, :count(limit)) == loads.size - below
  claim total(loads, :excess(limit)) == loads[below..].sum() - limit * (loads.size - below)

  if loads.size > 0 {
    splits_at(loads[..loads.size - 1], min(below, loads.size - 1), limit)
  }
}

// One lane has the number of the first few columns' loads that aren't above its limit, and the sum
// of the others.
spec fn has_searched(
  loads: Loads,
  columns: Int,
  limit: Int,
  below: Int,
  sum: Int,
  wants_sum: Bool,
) -> Bool {
  require 0 <= columns <= lanes

  above = corner_total(loads, columns, depth, :count(limit))
  below + above == columns * depth
    and (not wants_sum
      or (0 <= sum <= columns * depth * max_peak
        and sum == corner_total(loads, columns, depth, :excess(limit)) + limit * above))
}
