import random
import ./amounts { blank }

type Tally { overloaded: Int = 0, excess: Int = 0 }

fn plain_tally(loads: [Value], capacity: Amount) -> Tally {
  var overloaded = 0, excess = 0
  for load in loads {
    if load > capacity {
      overloaded += 1
      excess += load - capacity
    }
  }

  Tally { overloaded, excess }
}

// Checks that every count agrees with the tallies, and returns those, with one for every limit.
fn tallies_of(loads: [Value], rising_limits: List<Amount>) -> List<Tally> {
  ladder = Ladder {
    capacities: Frozen.of(copy rising_limits),
    comfortable: rising_limits,
    rungs: Frozen.of([]),
  }

  var run = Run.new(), tallies = List.filled(rising_limits.size, Tally {})
  for part in loads.chunks(run_size) {
    var filled: Loads = [blank; run_size]
    filled[..part.size].copy_from(part)
    run.measure(filled, ladder, :counts)
    counts = copy run.overloaded
    run.measure(filled, ladder, :excesses)
    expect run.readings == part.count(load => load >= 0)
    expect run.peak == max(part.max() else 0, 0)
    expect run.tight == counts and run.overloaded == counts and not counts.has(0)
    for rung, count in counts {
      tallies[rung].overloaded += count
      tallies[rung].excess += run.excesses[rung]
    }
  }

  tallies
}

fn expect_plain_answer(loads: [Value], limits: [Amount]) {
  rising = limits.sorted()
  expect tallies_of(loads, rising) == rising.map(limit => plain_tally(loads, limit))
}

test "a load that equals a limit isn't above it" {
  expect tallies_of([0, 80, 81, 100, 101, 250], [80, 100])
    == [Tally { overloaded: 4, excess: 212 }, Tally { overloaded: 2, excess: 151 }]
}

test "a run's tallies match a plain loop" (loads: List<Value>, limits: List<Amount>) {
  expect_plain_answer(loads, limits.first_items(100))
}

test "a run's tallies match a plain loop at the ends of vectors and runs" {
  size = each(0, 1, 7, 8, 9, 15, 16, 17, run_size - 1, run_size, 2 * run_size + 1)
  top = each(50, sorted_run.max_peak, max_amount)
  var rng = random.new(7)
  loads: List<Value> = List.filled_by(size, _ => i32(rng.between(blank, top)))
  expect_plain_answer(loads, List.filled_by(each(1, 3, 16, 70), _ => i32(rng.below(top + 1))))
}

test "the largest excesses don't overflow a lane" {
  load: Amount = each(0xffff, sorted_run.max_peak, sorted_run.max_peak + 1, max_amount)
  size = 2 * run_size + 5
  expect tallies_of(List.filled(size, load), [0])
    == [Tally { overloaded: size, excess: size * load }]

  // With a load that isn't above the limits, every load has to be looked at.
  loads: List<Value> = List.filled_by(size, at => if at % run_size == 0 { 0 } else { load })
  expect_plain_answer(loads, List.filled_by(each(1, 30), limit => i32(limit)))
}
