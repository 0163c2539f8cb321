import random
import ./amounts { max_amount }

fn plain_tally(loads: [Amount], limits: Limits) -> Tally {
  var tight = 0, overloaded = 0, excess = 0
  for load in loads {
    if load > limits.comfortable { tight += 1 }
    if load > limits.capacity {
      overloaded += 1
      excess += load - limits.capacity
    }
  }

  Tally { tight, overloaded, excess }
}

test "a load that equals a limit isn't above it" {
  expect tally([0, 80, 81, 100, 101, 250], Limits { comfortable: 80, capacity: 100 })
    == Tally { tight: 4, overloaded: 2, excess: 151 }
}

test "matches a plain loop" (loads: List<Amount>, limits: Limits) {
  expect tally(loads, limits) == plain_tally(loads, limits)
}

test "matches a plain loop at the ends of vectors and blocks" {
  size = each(0, 1, 7, 8, 9, 15, 16, 17, block_size - 1, block_size, 2 * block_size + 1)
  var rng = random.new(7)
  loads: List<Amount> = List.filled_by(size, _ => i32(rng.below(max_amount + 1)))
  limits = Limits { comfortable: 300_000_000, capacity: 400_000_000 }
  expect tally(loads, limits) == plain_tally(loads, limits)
}

test "the largest excesses don't overflow a lane" {
  load: Amount = each(0xffff, max_amount)
  size = 2 * block_size + 5
  expect tally(List.filled(size, load), Limits { comfortable: 0, capacity: 0 })
    == Tally { tight: size, overloaded: size, excess: size * load }
}
