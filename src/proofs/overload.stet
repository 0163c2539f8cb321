// Why the limits outside a run's least load and its peak needn't be compared with its loads.
part of overload

spec fn are_between(limits: [Amount], least: Int, peak: Int, from: Int, to: Int) -> Bool {
  0 <= from <= to <= limits.size and every rung, limit in limits {
    (limit < peak) == (rung < to) and (rung >= from or limit < least)
  }
}

proof fn shortcuts_hold(loads: [Int], least: Int, peak: Int, limits: [Amount], from: Int, to: Int) {
  require is_peak(peak, loads), every load in loads { load == nan or least <= load }
  require are_between(limits, least, peak, from, to)
  claim every rung, limit in limits { (total(loads, :count(limit)) > 0) == (rung < to) }
  claim every rung in 0..from {
    total(loads, :count(limits[rung])) == total(loads, :count(nan))
      and total(loads, :excess(limits[rung]))
        == total(loads, :excess(0)) - total(loads, :count(nan)) * limits[rung]
  } by {
    all_are_above(loads, limits[rung])
  }
}

proof fn all_are_above(loads: [Int], limit: Int) {
  require limit >= 0, every load in loads { load == nan or load > limit }
  claim total(loads, :count(limit)) == total(loads, :count(nan))
  claim total(loads, :excess(limit)) == total(loads, :excess(0)) - total(loads, :count(nan)) * limit
}
