// Tries one server's history on every size in the price list, and chooses among those allowed.
part proofs/advice

import ./amounts { Amount, Resource }
import ./catalog { Machine, Price }
import ./history { History, Interval, Sample, Series }
import ./ladder { Headroom, Ladders }
import ./model { Point, is_true_to, monitored, events_in, time_above }
import ./recorder { Method }

pub type Percent = Decimal(2)
pub type Tolerance = Percent where 0 <= it <= 100, "has to be from 0 to 100"
pub type MinDays = Int where it >= 1, "has to be at least 1"

// What one server's advice goes by.
pub data Policy {
  headroom: Headroom,    // the percentage that's added to each load
  tolerance: Tolerance,  // the percentage of the time that processor or disk may lack headroom
  min_days: MinDays,
  min_saving: Price,            // the least monthly saving that's worth a move
  allowed: Frozen<List<Bool>>,  // for each size in the price list
}

// Whether one size has enough of each resource.
pub data Trial { cpu: Bool, memory: Bool, disk: Bool }

pub fn Trial.has_enough(self, resource: Resource) -> Bool {
  match resource {
    :cpu => @cpu
    :memory => @memory
    :disk => @disk
  }
}

pub fn Trial.fits(self) -> Bool {
  claim result == every resource: Resource { @has_enough(resource) }

  @cpu and @memory and @disk
}

// The resources that rule this size out.
pub fn Trial.shortfalls(self) -> List<Resource> {
  Resource.all.filter(resource => not @has_enough(resource))
}

// Sizes are named by their positions in the price list. A size fits if it's allowed and has enough.
pub type Verdict =
  // The cheapest size that fits, which may be the current one. What the next allowed size down in
  // price lacks is what prevents going smaller.
  | recommend(cheapest: Size, next_down: Size?)
  // The current size fits, and a move to the cheapest that does would save too little.
  | keep(cheapest: Size)
  // This has the dearest allowed size, if any is allowed.
  | nothing_fits(dearest: Size?)
  // This has the resource that was monitored least.
  | too_little_history(Resource)

pub data Advice {
  verdict: Verdict,
  trials: List<Trial>,  // one for each size
}

// Returns none if the server is left unchanged, with no size advised.
pub fn Advice.advised_size(self, current: Size) -> Size? {
  match @verdict {
    :recommend(cheapest, _) => cheapest
    :keep(_) => current
    :nothing_fits(_) | :too_little_history(_) => none
  }
}

pub fn Advice.size_after(self, current: Size) -> Size { @advised_size(current) else current }

// The claims are about the samples themselves, so a caller has to prove that the history was
// tallied from those, on ladders that were made for these machines and this headroom. The
// rules' numbers are those in NOTES.md.
pub fn advise(
  history: History,
  machines: [Machine],
  method: Method,
  current: Size,
  policy: Policy,
  samples: ProofOnly<List<Sample>>,
) -> Advice {
  require current < machines.size == policy.allowed.size
  proved require ladder.are_for(method.ladders, machines, policy.headroom)
  proved require is_true_to(history, samples, method)

  // Rule 3, and what "enough" means in rule 2: each size is tried on just the time that the
  // readings stand for.
  claim are_trials_of(result.trials, samples, machines, policy, method.interval)

  // Rule 4: a server has too little history exactly when one resource has.
  claim (result.verdict is :too_little_history(_)) == any resource: Resource {
    monitored(events_in(samples, resource), method.interval) < (24h * policy.min_days).micros()
  }

  // Rule 2: whatever the least saving is, an advised size is allowed and has enough. It only costs
  // more than another such size if it's the current one, and then by less than that saving.
  claim if result.advised_size(current) is some(chosen) {
    policy.allowed[chosen] and result.trials[chosen].fits() and every at, machine in machines {
      if policy.allowed[at]
          and result.trials[at].fits()
          and machine.price < machines[chosen].price {
        chosen == current and machines[current].price - machine.price < policy.min_saving
      }
    }
  }

  // What `--min-saving` promises: a server that could stay is never moved for less.
  claim if result.advised_size(current) is some(chosen)
      and policy.allowed[current]
      and result.trials[current].fits() {
    chosen == current or machines[current].price - machines[chosen].price >= policy.min_saving
  }

  // The next three say when each verdict is given, how ties are settled, and which size WHY names.
  claim if result.verdict is :recommend(cheapest, next_down) {
    is_cheapest_fit(cheapest, machines, policy.allowed, result.trials, current)
      and not saves_too_little(cheapest, machines, policy, result.trials, current)
      and is_dearest_below(next_down, machines, policy.allowed, machines[cheapest].price)
  }

  claim if result.verdict is :keep(cheapest) {
    is_cheapest_fit(cheapest, machines, policy.allowed, result.trials, current)
      and saves_too_little(cheapest, machines, policy, result.trials, current)
  }

  claim if result.verdict is :nothing_fits(dearest) {
    every at, trial in result.trials { not (policy.allowed[at] and trial.fits()) }
      and is_dearest_below(dearest, machines, policy.allowed, none)
  }

  trials = try_sizes(history, machines, method.ladders, policy)
  proof trials_are_right(trials, history, samples, machines, method, policy)

  thinnest = least_monitored(history)
  if history.series(thinnest).monitored < 24h * policy.min_days {
    return Advice { verdict: :too_little_history(thinnest), trials }
  }

  cheapest = cheapest_that_fits(machines, policy.allowed, trials, current) else return Advice {
    verdict: :nothing_fits(dearest_below(machines, policy.allowed, none)),
    trials,
  }

  // A server has to leave a size that isn't allowed or lacks something, whatever that saves.
  stays = cheapest != current
    and policy.allowed[current]
    and trials[current].fits()
    and machines[current].price - machines[cheapest].price < policy.min_saving
  if stays { return Advice { verdict: :keep(cheapest), trials } }

  next_down = dearest_below(machines, policy.allowed, machines[cheapest].price)
  Advice { verdict: :recommend(cheapest, next_down), trials }
}

// Rule 2: no tolerance, price, order or repeat lets any recorded memory use lose its headroom.
pub proof fn memory_always_fits(
  samples: List<Sample>,
  history: History,
  machines: [Machine],
  method: Method,
  current: Size,
  policy: Policy,
) {
  require current < machines.size == policy.allowed.size
  require is_true_to(history, samples, method),
    ladder.are_for(method.ladders, machines, policy.headroom)
  claim if advise(history, machines, method, current, policy, samples) returns advice
      and advice.advised_size(current) is some(chosen) {
    every sample in samples {
      if sample.load(:memory) is some(used) {
        used * (100 + policy.headroom) <= machines[chosen].memory * 100
      }
    }
  }

  // So it's right that the summary counts no overloads of memory, though it doesn't tally them.
  claim if advise(history, machines, method, current, policy, samples) returns advice
      and advice.advised_size(current) is some(chosen) {
    history.memory.overloaded_on(method.ladders[Int(Resource.memory)].rungs[chosen]) == 0
  }

  prove model.describes(
    history.memory,
    events_in(samples, :memory),
    model.plan_for(method, :memory),
  )
  prove method.ladders[Int(Resource.memory)].is_for(machines, :memory, policy.headroom)

  model.gaps_count_for_nothing(history, samples, method, :memory)
}

// Rules 3 and 4: however far apart its samples are, a server stays as it is if too few of them have
// a resource.
pub proof fn gaps_are_not_history(
  samples: List<Sample>,
  history: History,
  resource: Resource,
  machines: [Machine],
  method: Method,
  current: Size,
  policy: Policy,
) {
  require current < machines.size == policy.allowed.size
  require samples.count(sample => sample.load(resource) is not none) * method.interval.micros()
    < (24h * policy.min_days).micros()
  require is_true_to(history, samples, method),
    ladder.are_for(method.ladders, machines, policy.headroom)
  claim if advise(history, machines, method, current, policy, samples) returns advice {
    advice.verdict is :too_little_history(_)
  }

  model.gaps_count_for_nothing(history, samples, method, resource)
}

// Rule 6: how often a load was sampled never changes which size is advised, or whether one is.
pub proof fn the_rate_never_matters(
  rare: List<Sample>,
  frequent: List<Sample>,
  rare_history: History,
  frequent_history: History,
  machines: [Machine],
  method: Method,
  current: Size,
  policy: Policy,
) {
  require current < machines.size == policy.allowed.size,
    ladder.are_for(method.ladders, machines, policy.headroom)
  require is_true_to(rare_history, rare, method), is_true_to(frequent_history, frequent, method)
  require every resource: Resource {
    model.are_same_load(events_in(rare, resource), events_in(frequent, resource), method.interval)
  }

  claim if advise(rare_history, machines, method, current, policy, rare) returns first
      and advise(frequent_history, machines, method, current, policy, frequent) returns second {
    first.trials == second.trials
      and (first.verdict == second.verdict
        or (first.verdict is :too_little_history(_) and second.verdict is :too_little_history(_)))
  }

  same_load_needs_the_same(rare, frequent, :cpu, policy, method.interval)
  same_load_needs_the_same(rare, frequent, :memory, policy, method.interval)
  same_load_needs_the_same(rare, frequent, :disk, policy, method.interval)
}

spec fn is_cheapest_fit(
  chosen: Size,
  machines: [Machine],
  allowed: [Bool],
  trials: [Trial],
  current: Size,
) -> Bool {
  chosen < machines.size == trials.size
    and allowed.size == machines.size
    and allowed[chosen]
    and trials[chosen].fits()
    and every at, trial in trials {
      if allowed[at] and trial.fits() { is_preferred(chosen, at, machines, current) }
    }
}

// At equal prices the current size wins, since a move would gain nothing, and then the first
// listed.
spec fn is_preferred(chosen: Size, other: Size, machines: [Machine], current: Size) -> Bool {
  require chosen < machines.size, other < machines.size

  (price, other_price) = (machines[chosen].price, machines[other].price)
  price < other_price
    or (price == other_price and (chosen == current or (other != current and chosen <= other)))
}

// The server could stay, and the move would save something, but less than the least saving.
spec fn saves_too_little(
  cheapest: Size,
  machines: [Machine],
  policy: Policy,
  trials: [Trial],
  current: Size,
) -> Bool {
  require cheapest < machines.size, current < machines.size
  require trials.size == policy.allowed.size == machines.size

  policy.allowed[current]
    and trials[current].fits()
    and 0 < machines[current].price - machines[cheapest].price < policy.min_saving
}

spec fn is_dearest_below(
  found: Size?,
  machines: [Machine],
  allowed: [Bool],
  ceiling: Price?,
) -> Bool {
  require allowed.size == machines.size

  at = found else return every other, machine in machines {
    not (allowed[other] and is_below(machine, ceiling))
  }

  at < machines.size
    and allowed[at]
    and is_below(machines[at], ceiling)
    and every other, machine in machines {
      if allowed[other] and is_below(machine, ceiling) { machine.price <= machines[at].price }
    }
}

spec fn is_below(machine: Machine, ceiling: Price?) -> Bool {
  ceiling is not some(price) or machine.price < price
}

spec fn are_trials_of(
  trials: [Trial],
  samples: [Sample],
  machines: [Machine],
  policy: Policy,
  interval: Interval,
) -> Bool {
  trials.size == machines.size and every at, machine in machines {
    trials[at].cpu == is_enough(machine.cpu, events_in(samples, :cpu), :cpu, policy, interval)
      and trials[at].memory
        == is_enough(machine.memory, events_in(samples, :memory), :memory, policy, interval)
      and trials[at].disk
        == is_enough(machine.disk, events_in(samples, :disk), :disk, policy, interval)
  }
}

spec fn is_enough(
  capacity: Amount,
  events: [Point],
  resource: Resource,
  policy: Policy,
  interval: Interval,
) -> Bool {
  if resource is :memory {
    count_tight(events, capacity, policy.headroom) == 0
  } else {
    tight_time(events, capacity, policy.headroom, interval) * 10_000
      <= monitored(events, interval) * policy.tolerance.units
  }
}

spec fn tight_time(
  events: [Point],
  capacity: Amount,
  headroom: Headroom,
  interval: Interval,
) -> Int {
  time_above(events, capacity * 100 / (100 + headroom), interval)
}

spec fn count_tight(events: [Point], capacity: Amount, headroom: Headroom) -> Int {
  events.count(event => event.load * (100 + headroom) > capacity * 100)
}

// Rule 1: what the report looks up for a size is what plain loops find for its own capacity.
pub proof fn each_size_has_its_tallies(
  history: History,
  samples: [Sample],
  machines: [Machine],
  method: Method,
  headroom: Headroom,
  resource: Resource,
  at: Size,
) {
  require is_true_to(history, samples, method), ladder.are_for(method.ladders, machines, headroom)
  require at < machines.size, method.has_details or resource is not :memory

  spec (series, rung) = (history.series(resource), method.ladders[Int(resource)].rungs[at])
  spec (events, capacity) = (events_in(samples, resource), machines[at].capacity(resource))
  claim series.tight_on(rung) == tight_time(events, capacity, headroom, method.interval)
  claim series.overloaded_on(rung) == events.count(event => event.load > capacity)
  claim if method.has_details {
    match series.excesses.get(rung) {
      some(excess) => model.is_excess(excess, events, capacity)
      none => series.overloaded_on(rung) == 0
    }
  }

  prove model.describes(series, events, model.plan_for(method, resource))
  prove method.ladders[Int(resource)].is_for(machines, resource, headroom)
  comfortable_decides(method.ladders[Int(resource)].comfortable[rung], capacity, headroom)
}

fn least_monitored(history: History) -> Resource {
  var least = Resource.cpu
  if history.memory.monitored < history.series(least).monitored { least = :memory }
  if history.disk.monitored < history.series(least).monitored { least = :disk }
  least
}

fn try_sizes(
  history: History,
  machines: [Machine],
  ladders: Ladders,
  policy: Policy,
) -> List<Trial> {
  claim are_read_off(result, history, machines, ladders, policy)

  // A server that's short of processor or disk slows down, but one that's short of memory crashes.
  List.filled_by(machines.size, at => Trial {
    cpu: is_tolerable(history.cpu, ladders[Int(Resource.cpu)].rungs[at], policy),
    memory: Int(history.memory.peak) * (100 + policy.headroom) <= Int(machines[at].memory) * 100,
    disk: is_tolerable(history.disk, ladders[Int(Resource.disk)].rungs[at], policy),
  })
}

fn is_tolerable(series: Series, rung: Size, policy: Policy) -> Bool {
  // Thirty years of microseconds would overflow an Int here.
  i128(series.tight_on(rung)) * 10_000 <= i128(series.monitored.micros()) * policy.tolerance.units
}

fn cheapest_that_fits(
  machines: [Machine],
  allowed: [Bool],
  trials: [Trial],
  current: Size,
) -> Size? {
  require trials.size == allowed.size == machines.size, current < machines.size
  claim if result is some(chosen) {
    is_cheapest_fit(chosen, machines, allowed, trials, current)
  } else {
    every at, trial in trials { not (allowed[at] and trial.fits()) }
  }

  var best: Size? = if allowed[current] and trials[current].fits() { current } else { none }
  for at, machine in machines {
    invariant if best is some(chosen) {
      chosen < machines.size
        and allowed[chosen]
        and trials[chosen].fits()
        and (chosen == current or chosen < at)
        and every other in 0..machines.size {
          if (other < at or other == current) and allowed[other] and trials[other].fits() {
            is_preferred(chosen, other, machines, current)
          }
        }
    } else {
      every other in 0..machines.size {
        if other < at or other == current { not (allowed[other] and trials[other].fits()) }
      }
    }

    if not (allowed[at] and trials[at].fits()) { continue }
    if best is some(so_far) and machines[so_far].price <= machine.price { continue }
    best = at
  }

  best
}

// At equal prices the first listed wins.
fn dearest_below(machines: [Machine], allowed: [Bool], ceiling: Price?) -> Size? {
  require allowed.size == machines.size
  claim is_dearest_below(result, machines, allowed, ceiling)

  var best: Size? = none
  for at, machine in machines {
    if not allowed[at] { continue }
    if ceiling is some(price) and machine.price >= price { continue }
    if best is some(so_far) and machines[so_far].price >= machine.price { continue }
    best = at
  }

  best
}
