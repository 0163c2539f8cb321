import random
import time
import ./amounts { Amount, nan }
import ./catalog { Machine }
import ./history { Excess, WorstDay }
import ./plain

fn cpu_at(timestamp: Str, cpu: Value) -> Sample {
  Sample { at: time.parse(timestamp) else panic("that's a timestamp"), cpu, memory: 1, disk: blank }
}

// Each capacity is that of one size, for all three resources.
pub fn method_for(
  capacities: [Amount],
  headroom: Headroom = 20,
  interval: Interval = 5m,
  has_details: Bool = true,
) -> Method {
  machines = capacities.map(n => Machine { name: "", cpu: n, memory: n, disk: n, price: 1 })
  Method { ladders: ladder.for_each_resource(machines, headroom), interval, has_details }
}

// A load above 80 is tight, and one above 100 is an overload.
fn tallied(samples: List<Sample>, interval: Interval) -> History {
  history_of(samples, method_for([100], headroom: 25, interval: interval))
}

test "a gap is neither a reading nor monitored time" {
  history = tallied(
    [
      cpu_at("2026-03-01T00:00:00Z", 7),
      cpu_at("2026-03-01T00:05:00Z", blank),
      cpu_at("2026-09-01T00:00:00Z", 9),
    ],
    5m,
  )
  expect (history.cpu.readings, history.cpu.monitored, history.cpu.peak) == (2, 10m, 9)
  expect (history.memory.readings, history.memory.monitored) == (3, 15m)
  expect (history.disk.readings, history.disk.monitored) == (0, 0s)
}

test "NaNs and blanks after the last reading aren't readings" {
  history = tallied(
    [
      cpu_at("2026-03-01T00:00:00Z", 0),
      cpu_at("2026-03-01T00:05:00Z", nan),
      cpu_at("2026-09-01T00:00:00Z", each(nan, blank)),
    ],
    5m,
  )
  expect history.cpu.last_reading == time.parse("2026-03-01T00:00:00Z")
  expect history.memory.last_reading == time.parse("2026-09-01T00:00:00Z")
  expect history.disk.last_reading is none
}

test "frequent samples don't add up to more time than passed" {
  samples = List.filled_by(60, second => cpu_at("2026-03-01T00:00:{second.zero_pad(2)}Z", 1))
  expect tallied(samples, 5m).cpu.monitored == 5m + 59s
}

test "samples at the same instant are one reading, the highest" {
  history = tallied(
    [
      cpu_at("2026-03-01T00:00:00Z", 5),
      cpu_at("2026-03-01T01:00:00+01:00", 130),
      cpu_at("2026-03-01T00:00:00Z", 110),
    ],
    5m,
  )
  expect (history.cpu.readings, history.cpu.monitored) == (1, 5m)
  expect (history.cpu.tight, history.cpu.overloaded, history.cpu.excesses[0].total)
    == ([5m.micros()], [1], 30)
}

test "a repeat after the calendar's last day is one reading too" {
  sample = Sample { at: Moment.from_seconds(400_000_000_000), cpu: 1, memory: 1, disk: 1 }
  expect tallied([sample, sample], 5m).cpu.readings == 1
}

test "times after the calendar's last day don't split that day" {
  late = Sample { at: Moment.from_seconds(400_000_000_000), cpu: 102, memory: 1, disk: blank }
  samples = [cpu_at("1970-01-01T00:00:00Z", 101), cpu_at("9999-12-31T00:00:00Z", 101), late]
  worst = tallied(samples, 5m).cpu.excesses[0].worst_day
  expect (worst.overloaded, worst.excess) == (2, 3)
}

test "the worst day has the greatest excess, and the earliest wins a tie" {
  history = tallied(
    [
      cpu_at("9999-12-31T23:59:59Z", 150),
      cpu_at("1969-12-31T23:59:58Z", 101),
      cpu_at("1969-12-31T23:59:59Z", 101),
      cpu_at("1970-01-01T00:00:00Z", 150),
    ],
    5m,
  )
  worst = history.cpu.excesses[0].worst_day
  expect ("{time.Date.from_day_number(worst.day)}", worst.overloaded, worst.excess)
    == ("1970-01-01", 1, 50)
}

// With few hours and few loads, generated samples often repeat a time, tie or touch a limit.
type Hour = Int where -30 <= it < 42
type Tens = Int where 7 <= it <= 13

test "a recorder matches a plain model" (rows: List<(Hour, Tens?)>) {
  var all_overloaded = 0, total = 0, worst: WorstDay? = none
  var readings = 0, peak = 0, standing: [Int?; 80] = [none; 80]
  for day in -2..2 {
    var overloaded = 0, excess = 0
    for hour in day * 24..day * 24 + 24 {
      load = 10 * (rows.filter(row => row.0 == hour).filter_map(row => row.1).max() else continue)
      (readings, peak) = (readings + 1, max(peak, load))
      standing[hour + 30..hour + 33].fill(load)
      if load > 100 { (overloaded, excess) = (overloaded + 1, excess + load - 100) }
    }

    all_overloaded += overloaded
    total += excess
    if excess > (worst?.excess else 0) { worst = WorstDay { day, overloaded, excess } }
  }

  samples = rows.map(((hour, tens)) => Sample {
    at: Moment.epoch() + 1h * hour,
    cpu: blank,
    memory: blank,
    disk: if tens is some(n) { i32(n * 10) } else { blank },
  })

  disk = tallied(samples, 3h).disk
  tight = 1h * standing.count(hour => hour is some(load) and load > 80)
  expect (disk.tight_on(0), disk.overloaded_on(0)) == (tight.micros(), all_overloaded)
  expect disk.excesses.get(0) == worst.map(worst_day => Excess { total, worst_day })
  expect (disk.readings, Int(disk.peak)) == (readings, peak)
  expect disk.monitored == 1h * standing.count(hour => hour is not none)
}

// Days that fill several runs, with the odd gap, repeat and long silence.
test "a recorder matches plain loops on long histories" (seed: u32, count: u8, has_details: Bool) {
  var rng = random.new(seed), at = Moment.epoch() - 24h, samples = List<Sample>()
  top = 10.pow(rng.between(1, 9))
  step = rng.choice([1us, 1m, 5m, 1h]) else panic("there are choices")
  for _ in 0..Int(count) * 4 {
    at += step * if rng.below(50) == 0 { rng.below(3) * rng.below(500) } else { 1 }
    values = [any_value(edit rng, top), any_value(edit rng, top), any_value(edit rng, top)]
    samples.push(Sample.of(at, values))
  }

  capacities: List<Amount> = List.filled_by(rng.between(1, 40), _ => i32(rng.below(top) + 1))
  method = method_for(capacities, headroom: 25, has_details: has_details)
  expect history_of(samples, method) == plain.history_of(samples, method)
}

fn any_value(edit rng: random.Rng, top: Int) -> Value {
  if rng.below(20) == 0 { i32(rng.between(blank, nan)) } else { i32(rng.between(top / 4, top)) }
}
