// The hot loops, which compare a run of readings with what each machine can carry.
part proofs/overload

import cpu/simd512
import ./amounts { Amount, Value, max_amount, nan }
import ./sorted_run { SortedRun, Loads, lanes, run_size }
import ./ladder { Ladder }
import ./model { are_counts, is_peak, total, without_blanks }

// How much to find out. Each level includes those before it.
pub type Level = peak | counts | excesses

// Sorting a run pays if more limits than this lie between its least load and its peak.
const most_plain_limits = 20

// The tallies of one run. The lists have an item for each rung of the ladder, but stop at the first
// rung that no reading was above.
pub type Run {
  pub readonly readings: i32 = 0,
  pub readonly peak: Amount = 0,
  pub readonly tight: List<i32> = [],       // readings above the comfortable load
  pub readonly overloaded: List<i32> = [],  // readings above the capacity
  pub readonly excesses: List<Int> = [],    // how far above it they were in all, in thousandths
  sorted: SortedRun = SortedRun.new(),
}

pub fn Run.new() -> Run { Run {} }

// These are what plain loops would find. There are no blanks among the loads.
pub spec fn Run.is_tally_of(self, loads: [Int], ladder: Ladder, level: Level) -> Bool {
  @readings == total(loads, :count(nan))
    and is_peak(@peak, loads)
    and (if level is :peak {
      @tight.is_empty() and @overloaded.is_empty()
    } else {
      are_counts(@tight, loads, ladder.comfortable)
        and are_counts(@overloaded, loads, ladder.capacities)
    })
    and if level is :excesses {
      @excesses.size == @overloaded.size <= ladder.capacities.size
        and every rung, excess in @excesses {
          excess == total(loads, :excess(ladder.capacities[rung]))
        }
    } else {
      @excesses.is_empty()
    }
}

// Replaces the tallies with those of these loads.
pub simd fn Run.measure(edit self, loads: Loads, ladder: Ladder, level: Level) {
  claim @is_tally_of(without_blanks(loads), ladder, level)

  simd512.enable()
  least = @survey(loads)
  spec events = without_blanks(loads)
  @tight.clear()
  @overloaded.clear()
  @excesses.clear()
  if level is :peak { return }

  // Every reading is above the limits before `from`, and none is above those from `to` on.
  (tight_from, tight_to) = rungs_between(ladder.comfortable, least, @peak)
  (from, to) = rungs_between(ladder.capacities, least, @peak)
  proof shortcuts_hold(events, least, @peak, ladder.comfortable, tight_from, tight_to)
  proof shortcuts_hold(events, least, @peak, ladder.capacities, from, to)
  @tight.grow_to(tight_to, @readings)
  @overloaded.grow_to(to, @readings)
  if level is :excesses {
    sum = excess_above(loads, 0, @peak)
    for rung, capacity in ladder.capacities[..to] {
      invariant every at in 0..rung { @excesses[at] == sum - @readings * ladder.capacities[at] }

      @excesses.push(sum - Int(@readings) * capacity)
    }
  }

  if (tight_to - tight_from) + (to - from) > most_plain_limits and @peak <= sorted_run.max_peak {
    @sorted.fill(loads)
    @sorted.count_above(ladder.comfortable[tight_from..], edit @tight[tight_from..])
    if level is :excesses {
      @sorted.tally_above(
        ladder.capacities[from..],
        edit @overloaded[from..],
        edit @excesses[from..],
      )
    } else {
      @sorted.count_above(ladder.capacities[from..], edit @overloaded[from..])
    }

    return
  }

  for rung in tight_from..tight_to { @tight[rung] = count_above(loads, ladder.comfortable[rung]) }

  for rung in from..to {
    invariant if level is :excesses {
      every at in 0..rung {
        @excesses[at] == total(events, :excess(ladder.capacities[at]))
      }
    }

    @overloaded[rung] = count_above(loads, ladder.capacities[rung])
    if level is :excesses {
      @excesses[rung] = excess_above(loads, ladder.capacities[rung], @peak)
    }
  }
}

// Finds the number of readings and their peak, and returns the least of them.
inline fn Run.survey(edit self, loads: Loads) -> Amount {
  claim every load in loads { load <= nan or result <= load <= @peak }
  claim every load in without_blanks(loads) { load == nan or result <= load }
  claim @readings == total(loads, :count(nan)) and is_peak(@peak, without_blanks(loads))

  var peak: Amount = 0, least: u32 = max_amount
  for load in loads {
    peak = max(peak, load)
    least = min(least, u32.wrap(load))  // A blank or a NaN wraps round to the top.
  }

  (@readings, @peak) = (count_above(loads, nan), peak)
  i32(least)
}

// Counting with vectors is faster than a binary search. With no readings, `least` is above the
// peak.
inline fn rungs_between(rising_limits: [Amount], least: Amount, peak: Amount) -> (Size, Size) {
  proved require rising_limits.is_sorted()
  claim are_between(rising_limits, least, peak, result.0, result.1)

  var from: i32 = 0, to: i32 = 0
  for limit in rising_limits {
    from += if limit < least { 1 } else { 0 }
    to += if limit < peak { 1 } else { 0 }
  }

  (min(from, to), to)
}

inline fn count_above(loads: Loads, limit: Value) -> i32 {
  claim result == total(loads, :count(limit))

  var above: i32 = 0
  for load in loads {
    above += if load > limit { 1 } else { 0 }
  }

  above
}

// No load is above the peak, and nor is the limit.
inline fn excess_above(loads: Loads, limit: Amount, peak: Amount) -> Int {
  claim if limit <= peak and every load in loads { load <= peak } {
    result == total(loads, :excess(limit))
  }

  if peak <= sorted_run.max_peak {
    // This can't overflow, and a guard would take as long as the sum.
    var sum: i32 = 0
    for at, load in loads {
      invariant if limit <= peak and every each in loads { each <= peak } {
        0 <= sum <= at * sorted_run.max_peak
          and sum - at * limit
            == loads[..at].sum(each => if each > limit { each - limit } else { 0 })
      }

      sum +%= max(load, limit)
    }

    return Int(sum) - Int(limit) * run_size
  }

  var low: i32 = 0, high: i32 = 0
  for at, load in loads {
    // The excess is added up in two halves, so that every sum stays in 32-bit lanes.
    invariant high * 0x1_0000 + low
      == loads[..at].sum(each => if each > limit { each - limit } else { 0 })

    excess = max(load - limit, 0)
    low += excess & 0xffff
    high += excess >> 16
  }

  Int(high) * 0x1_0000 + low
}
