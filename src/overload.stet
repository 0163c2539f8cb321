// The hot loop, which compares a run of readings with what one machine can carry.
import ./amounts { Amount }

pub data Limits {
  comfortable: Amount,  // the highest load that leaves the requested headroom
  capacity: Amount,     // the highest load that the machine can carry
}

pub data Tally {
  tight: Int = 0,       // readings above the comfortable load
  overloaded: Int = 0,  // readings above the capacity
  excess: Int = 0,      // how far above the capacity they were in all, in thousandths
}

pub fn Tally.add(edit self, other: Tally) {
  @tight += other.tight
  @overloaded += other.overloaded
  @excess += other.excess
}

// What a plain loop would find.
pub spec fn is_tally_of(found: Tally, loads: [Amount], limits: Limits) -> Bool {
  found.tight == loads.count(load => load > limits.comfortable)
    and found.overloaded == loads.count(load => load > limits.capacity)
    and found.excess
      == loads.sum(load => if load > limits.capacity { load - limits.capacity } else { 0 })
}

// This many 16-bit numbers can be added up in an i32.
const block_size = 1 << 15

pub fn tally(loads: [Amount], limits: Limits) -> Tally {
  claim is_tally_of(result, loads, limits)

  var total = Tally {}, at: Size = 0
  while at < loads.size {
    end = min(at + block_size, loads.size)
    total.add(tally_block(loads[at..end], limits))
    at = end
  }

  total
}

// The excess is added up in two halves, so that every sum stays in 32-bit lanes. That's about 1.6
// times as fast as widening each reading to 64 bits.
simd fn tally_block(loads: [Amount], limits: Limits) -> Tally {
  require loads.size <= block_size
  claim is_tally_of(result, loads, limits)

  var tight: i32 = 0, overloaded: i32 = 0, excess_low: i32 = 0, excess_high: i32 = 0
  for at, load in loads {
    // Together, the two halves hold the exact excess so far.
    invariant excess_high * 0x1_0000 + excess_low
      == loads[..at].sum(each => if each > limits.capacity { each - limits.capacity } else { 0 })

    tight += if load > limits.comfortable { 1 } else { 0 }
    overloaded += if load > limits.capacity { 1 } else { 0 }
    excess = max(load - limits.capacity, 0)
    excess_low += excess & 0xffff
    excess_high += excess >> 16
  }

  Tally { tight, overloaded, excess: Int(excess_high) * 0x1_0000 + excess_low }
}
