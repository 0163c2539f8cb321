// Why a run's spans add up to the time that its readings stand for, and why runs can be joined.
part of coverage

spec fn are_ends(ends: Ends?, readings: [Point]) -> Bool {
  found = ends else return readings.is_empty()
  readings.size > 0
    and found.first == readings[0].at
    and found.last == readings[readings.size - 1].at
    and found.last_load == readings[readings.size - 1].load
}

// The times are right if the last reading is cut short at `end`.
spec fn Coverage.lasts_until(self, end: Int, readings: [Point], plan: Plan) -> Bool {
  @micros == time_until(end, readings, nan, plan.interval)
    and are_times(@tight, end, readings, plan)
}
