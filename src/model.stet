// What the tallies mean, as plain loops over all of a server's readings. Only claims use this.
import ./amounts { gap }

// What to add up over some loads: how many are above a limit, or how far above it they are in all.
pub spec type Measure = count(Int) | excess(Int)

pub spec fn worth(load: Int, measure: Measure) -> Int {
  match measure {
    :count(limit) => if load > limit { 1 } else { 0 }
    :excess(limit) => if load > limit { load - limit } else { 0 }
  }
}

pub spec fn total(loads: [Int], measure: Measure) -> Int {
  claim result >= 0

  loads.sum(load => worth(load, measure))
}

pub spec fn without_gaps(loads: [Int]) -> [Int] { loads.filter(load => load != gap) }

pub proof fn gaps_add_nothing(loads: [Int], measure: Measure) {
  require worth(gap, measure) == 0

  about total(without_gaps(loads), measure)
  claim total(without_gaps(loads), measure) == total(loads, measure)
}

// The peak of no loads is 0.
pub spec fn is_peak(peak: Int, loads: [Int]) -> Bool {
  every load in loads { load <= peak } and (peak == 0 or loads.has(peak))
}
