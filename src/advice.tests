import ./amounts { Amount, Value, blank }
import ./recorder { Method }

// They're out of order on purpose.
const sizes: List<Machine> = [
  Machine { name: "large", cpu: 480, memory: 480, disk: 480, price: 40 },
  Machine { name: "small", cpu: 120, memory: 120, disk: 120, price: 10 },
  Machine { name: "medium", cpu: 240, memory: 240, disk: 240, price: 20 },
  Machine { name: "medium twin", cpu: 240, memory: 240, disk: 240, price: 20 },
]

fn usual() -> Policy {
  Policy {
    headroom: 20,
    tolerance: 1,
    min_days: 14,
    min_saving: 0,
    allowed: Frozen.of([true, true, true, true]),
  }
}

fn on_day(day: Int, cpu: Value, memory: Value, disk: Value) -> Sample {
  Sample { at: Moment.epoch() + 24h * day, cpu, memory, disk }
}

fn idle_days(days: Size) -> List<Sample> { List.filled_by(days, day => on_day(day, 1, 1, 1)) }

fn tally_and_advise(
  samples: List<Sample>,
  machines: [Machine],
  current: Size,
  policy: Policy,
) -> Advice {
  ladders = ladder.for_each_resource(machines, policy.headroom)
  method = Method { ladders, interval: 24h, has_details: false }
  spec given = samples
  advise(recorder.history_of(samples, method), machines, method, current, policy, proof_only(given))
}

fn advice_for(samples: List<Sample>, current: Size = 0) -> Advice {
  tally_and_advise(samples, sizes, current, usual())
}

// What the size that WHY names lacks.
fn obstacles(advice: Advice) -> List<Resource> {
  match advice.verdict {
    :recommend(_, some(size)) | :nothing_fits(some(size)) => advice.trials[size].shortfalls()
    else => []
  }
}

test "one reading of memory rules a size out, as soon as it lacks the headroom" {
  at_limit = advice_for(idle_days(999) + [on_day(-1, 1, 100, 1)])
  expect at_limit.verdict == :recommend(1, none)
  above = advice_for(idle_days(999) + [on_day(-1, 1, 101, 1)])
  expect (above.verdict, obstacles(above)) == (:recommend(2, 1), [:memory])
}

test "processor and disk may lack headroom up to the tolerance" {
  spike = on_day(-1, 400, 1, 101)
  expect advice_for(idle_days(99) + [spike]).verdict == :recommend(1, none)
  above = advice_for(idle_days(98) + [spike])
  expect (above.verdict, obstacles(above)) == (:recommend(0, 2), [:cpu])
}

test "a century of history is judged exactly" {
  (first, last) = (on_day(-1, 101, 1, 1), on_day(40_000, 101, 1, 1))
  days = List.filled_by(36_000, day => on_day(day, if day < 359 { 101 } else { 1 }, 1, 1))
  expect advice_for([first] + days[..35_999]).verdict == :recommend(1, none)
  expect advice_for([first] + days + [last]).verdict == :recommend(2, 1)
}

test "gaps and repeats don't dilute a busy reading" {
  gaps = List.filled_by(500, day => on_day(100 + day, blank, 1, 1))
  repeats = idle_days(20).flat_map(sample => List.filled(10, sample))
  expect advice_for(repeats + gaps + [on_day(-1, 400, 1, 1)]).verdict == :recommend(0, 2)
}

test "every resource needs enough history" {
  expect advice_for([]).verdict == :too_little_history(:cpu)
  expect advice_for(idle_days(13) + [on_day(900, 1, 1, blank)]).verdict
    == :too_little_history(:disk)
  expect advice_for(idle_days(14)).verdict == :recommend(1, none)
}

test "a server doesn't move to a size that costs the same" {
  expect advice_for(idle_days(20) + [on_day(-1, 1, 200, 1)], current: 3).verdict == :recommend(3, 1)
}

test "the current size isn't recommended if it lacks the headroom" {
  expect advice_for(idle_days(20) + [on_day(-1, 1, 110, 1)], current: 1).verdict == :recommend(2, 1)
  advice = advice_for(idle_days(20) + [on_day(-1, 1, 401, 1)])
  expect (advice.verdict, obstacles(advice)) == (:nothing_fits(0), [:memory])
}

test "only an allowed size is recommended, or named as the next one down" {
  policy = Policy { ..usual(), allowed: Frozen.of([true, true, false, false]) }
  advice = tally_and_advise(idle_days(20) + [on_day(-1, 1, 101, 1)], sizes, 2, policy)
  expect advice.verdict == :recommend(0, 1)
}

test "too little history comes before having no size allowed" {
  policy = Policy { ..usual(), allowed: Frozen.of([false, false, false, false]) }
  expect tally_and_advise(idle_days(13), sizes, 0, policy).verdict == :too_little_history(:cpu)
  advice = tally_and_advise(idle_days(14), sizes, 0, policy)
  expect advice.verdict == :nothing_fits(none)
}

fn choice(samples: List<Sample>, current: Size, policy: Policy) -> Verdict {
  tally_and_advise(samples, sizes, current, policy).verdict
}

test "exactly the least saving is worth a move, and a cent less isn't" {
  expect choice(idle_days(14), 0, Policy { ..usual(), min_saving: 30 }) == :recommend(1, none)
  expect choice(idle_days(14), 0, Policy { ..usual(), min_saving: 30.01 }) == :keep(1)
}

test "no size is passed over if there's no move to make" {
  policy = Policy { ..usual(), min_saving: 100 }
  expect choice(idle_days(14) + [on_day(-1, 1, 200, 1)], 3, policy) == :recommend(3, 1)
  expect choice(idle_days(13), 0, policy) == :too_little_history(:cpu)
}

test "the least saving doesn't keep a server on a size that isn't allowed" {
  policy = Policy { ..usual(), min_saving: 100, allowed: Frozen.of([true, true, false, true]) }

  // The move saves a little, or nothing, or costs more.
  (memory, verdict) =
    each((1, Verdict.recommend(1, none)), (200, :recommend(3, 1)), (400, :recommend(0, 3)))
  expect choice(idle_days(14) + [on_day(-1, 1, i32(memory), 1)], 2, policy) == verdict
}

type Load = Int where 0 <= it <= 6
type Room = Int where 1 <= it <= 9
type Cost = Int where 0 <= it <= 3
type Quarters = Int where 0 <= it <= 4
type Offer { room: [Room; 3], cost: Cost, is_allowed: Bool }

type Rate = Int where 1 <= it <= 12

// The last day is sampled once either way, so that both histories end together.
test "sampling the same load more often never changes the advice" (
  days: List<([Load; 3], Rate)>,
  tolerance: Quarters,
) {
  var rare = List<Sample>(), frequent = List<Sample>()
  for day, (loads, rate) in days.first_items(40) + [([0, 0, 0], 1)] {
    sample = on_day(day, i32(loads[0] * 60), i32(loads[1] * 20), i32(loads[2] * 60))
    rare.push(sample)
    for part in 0..rate {
      frequent.push(Sample { ..sample, at: sample.at + 24h * part / rate })
    }
  }

  policy = Policy { ..usual(), tolerance: Percent(tolerance * 20), min_days: 2 }
  expect tally_and_advise(frequent, sizes, 0, policy) == tally_and_advise(rare, sizes, 0, policy)
}

test "the verdict matches a plain model" (
  days: List<[Load?; 3]>,
  offers: List<Offer>,
  last: Offer,
  headroom: Quarters,
  tolerance: Quarters,
) {
  // Few of the drawn servers could be kept, so each is tried with every least saving.
  min_saving = each(0..=4)
  all_offers = offers + [last]
  readings = List.filled_by(3, resource => days.filter_map(day => day[resource]))
  suitable = List
    .filled_by(all_offers.size, at => at)
    .filter(
      at => all_offers[at].is_allowed and [0, 1, 2].all(resource => {
        tight = readings[resource].count(
          load => load * (4 + headroom) > all_offers[at].room[resource] * 4
        )
        if resource == 1 { tight == 0 } else { tight * 4 <= readings[resource].size * tolerance }
      })
    )

  machines = all_offers.map(offer => Machine {
    name: "",
    cpu: i32(offer.room[0]),
    memory: i32(offer.room[1]),
    disk: i32(offer.room[2]),
    price: catalog.Money(offer.cost),
  })

  samples = List.filled_by(days.size, day => {
    loads = days[day].map(load => Value(i32(load else blank)))
    on_day(day, loads[0], loads[1], loads[2])
  })

  policy = Policy {
    headroom: headroom * 25,
    tolerance: Percent(tolerance * 25),
    min_days: 2,
    min_saving: catalog.Money(min_saving),
    allowed: Frozen.of(all_offers.map(offer => offer.is_allowed)),
  }

  advice = tally_and_advise(samples, machines, offers.size, policy)

  if readings.any(loads => loads.size < 2) {
    expect advice.verdict is :too_little_history(_)
  } else if suitable.min_by(at => (all_offers[at].cost, at != offers.size)) is some(best) {
    if suitable.has(offers.size) and 0 < last.cost - all_offers[best].cost < min_saving {
      expect (advice.verdict, advice.size_after(offers.size)) == (:keep(best), offers.size)
      return
    }

    next_cost = all_offers
      .filter(offer => offer.is_allowed)
      .map(offer => offer.cost)
      .filter(cost => cost < all_offers[best].cost)
      .max()
    expect advice.verdict is :recommend(chosen, next_down)
      and (chosen, next_down.map(at => all_offers[at].cost)) == (best, next_cost)
    expect obstacles(advice).is_empty() == (next_cost is none)
  } else {
    expect advice.verdict is :nothing_fits(_)
  }
}
