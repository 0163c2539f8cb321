import random

// A network that sorts every column of zeros and ones sorts every column.
test "the rounds sort any column" {
  set_time_limit(120s)

  // Each bit of a word is a different column, and `block` gives the rows after the sixth.
  for block in 0..1 << (depth - 6) {
    var rows = [u64(0); depth]
    for row in 0..6 {
      for column in 0..64 { rows[row] |= u64((column >> row) & 1) << column }
    }

    for row in 6..depth { rows[row] = u64.max_value() * u64((block >> (row - 6)) & 1) }
    for (bit, wanted, distance) in rounds {
      for row in 0..depth - distance {
        if (row & bit) != wanted { continue }
        (a, b) = (rows[row], rows[row + distance])
        (rows[row], rows[row + distance]) = (a & b, a | b)
      }
    }

    expect every row in 1..depth { (rows[row - 1] & ~rows[row]) == 0 }
  }
}

test "the tallies of a sorted run match plain loops" (seed: u32, limit_count: u8) {
  var rng = random.new(seed), loads: Loads = [0; run_size], sorted = SortedRun.new()
  top = rng.choice([3, 300, max_peak]) else panic("there are choices")
  for edit load in loads { load = i32(rng.between(blank, top)) }
  limits: List<Amount> = List.filled_by(limit_count, _ => i32(rng.between(0, top)))
  var counts = List.filled(limits.size, i32(0)), excesses = List.filled(limits.size, 0)
  sorted.fill(loads)
  sorted.tally_above(limits, edit counts, edit excesses)
  expect counts == limits.map(limit => i32(loads.count(load => load > limit)))
  expect excesses == limits.map(limit => loads.sum(load => Int(max(load - limit, 0))))
}
