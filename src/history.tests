fn cpu_at(timestamp: Str, cpu: Amount?) -> Sample {
  Sample { at: time.parse(timestamp) else panic("that's a timestamp"), cpu, memory: 1, disk: none }
}

const limits = Limits { comfortable: 80, capacity: 100 }

test "a gap is neither a reading nor monitored time" {
  history = History.of(
    [
      cpu_at("2026-03-01T00:00:00Z", 7),
      cpu_at("2026-03-01T00:05:00Z", none),
      cpu_at("2026-09-01T00:00:00Z", 9),
    ],
    5m,
  )
  expect (history.cpu.readings, history.cpu.monitored, history.cpu.peak) == (2, 10m, 9)
  expect (history.memory.readings, history.memory.monitored) == (3, 15m)
  expect (history.disk.readings, history.disk.monitored) == (0, 0s)
}

test "frequent samples don't add up to more time than passed" {
  samples = List.filled_by(60, second => cpu_at("2026-03-01T00:00:{second.zero_pad(2)}Z", 1))
  expect History.of(samples, 5m).cpu.monitored == 5m + 59s
}

test "samples at the same instant are one reading, the highest" {
  history = History.of(
    [
      cpu_at("2026-03-01T00:00:00Z", 5),
      cpu_at("2026-03-01T01:00:00+01:00", 130),
      cpu_at("2026-03-01T00:00:00Z", 110),
    ],
    5m,
  )
  expect (history.cpu.readings, history.cpu.monitored) == (1, 5m)
  expect history.cpu.overloads(limits).total == Tally { tight: 1, overloaded: 1, excess: 30 }
}

test "a repeat after the calendar's last day is one reading too" {
  sample = Sample { at: Moment.from_seconds(400_000_000_000), cpu: 1, memory: 1, disk: 1 }
  expect History.of([sample, sample], 5m).cpu.readings == 1
}

test "the worst day has the greatest excess, and the earliest wins a tie" {
  history = History.of(
    [
      cpu_at("9999-12-31T23:59:59Z", 150),
      cpu_at("1969-12-31T23:59:58Z", 101),
      cpu_at("1969-12-31T23:59:59Z", 101),
      cpu_at("1970-01-01T00:00:00Z", 150),
    ],
    5m,
  )
  worst = history.cpu.overloads(limits).worst_day else panic("there were overloads")
  expect ("{worst.date}", worst.overloaded, worst.excess) == ("1970-01-01", 1, 50)
}

// With few hours and few loads, generated samples often repeat a time, tie or touch a limit.
type Hour = Int where -30 <= it < 42
type Tens = Int where 7 <= it <= 13

test "matches a plain model" (rows: List<(Hour, Tens?)>) {
  var expected = Overloads {}, readings = 0, peak = 0, is_monitored = [false; 80]
  for day in -2..2 {
    var overloaded = 0, excess = 0
    for hour in day * 24..day * 24 + 24 {
      load = 10 * (rows.filter(row => row.0 == hour).filter_map(row => row.1).max() else continue)
      (readings, peak) = (readings + 1, max(peak, load))
      is_monitored[hour + 30..hour + 33].fill(true)
      if load > 80 { expected.total.tight += 1 }
      if load > 100 { (overloaded, excess) = (overloaded + 1, excess + load - 100) }
    }

    expected.total.overloaded += overloaded
    expected.total.excess += excess
    if excess > (expected.worst_day?.excess else 0) {
      expected.worst_day = WorstDay { date: time.Date.from_day_number(day), overloaded, excess }
    }
  }

  samples = rows.map(((hour, tens)) => Sample {
    at: Moment.epoch() + 1h * hour,
    cpu: none,
    memory: none,
    disk: tens.map(n => Amount(i32(n * 10))),
  })

  disk = History.of(samples, 3h).disk
  expect disk.overloads(limits) == expected
  expect (disk.readings, Int(disk.peak)) == (readings, peak)
  expect disk.monitored == 1h * is_monitored.count(hour => hour)
}
