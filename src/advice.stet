// Tries one server's history on every size in the price list, and chooses among them.
import ./amounts { Resource }
import ./catalog { Machine, Price }
import ./history { History, Sample, Series }
import ./ladder { Headroom, Ladders }
import ./model { is_true_to }
import ./recorder { Method }

pub type Percent = Decimal(2)
pub type Tolerance = Percent where 0 <= it <= 100, "has to be from 0 to 100"
pub type MinDays = Int where it >= 1, "has to be at least 1"

pub data Policy {
  headroom: Headroom,    // the percentage that's added to each load
  tolerance: Tolerance,  // the percentage of processor or disk readings that may lack headroom
  min_days: MinDays,
}

// Whether one size has enough of each resource.
pub data Trial { cpu: Bool, memory: Bool, disk: Bool }

pub fn Trial.has_enough(self, resource: Resource) -> Bool {
  match resource {
    :cpu => @cpu
    :memory => @memory
    :disk => @disk
  }
}

pub fn Trial.fits(self) -> Bool {
  claim result == every resource: Resource { @has_enough(resource) }

  @cpu and @memory and @disk
}

// The resources that rule this size out.
pub fn Trial.shortfalls(self) -> List<Resource> {
  Resource.all.filter(resource => not @has_enough(resource))
}

// Sizes are named by their positions in the price list.
pub type Verdict =
  | recommend(Size)
  | too_little_history(Resource)  // the resource that was monitored least
  | nothing_fits

pub data Advice {
  verdict: Verdict,
  trials: List<Trial>,  // one for each size
  // The next size down in price from the recommended one, or the dearest if nothing fits. Its
  // shortfalls are what prevents going smaller.
  runner_up: Size?,
}

// The history was tallied on these ladders.
pub fn advise(
  history: History,
  machines: [Machine],
  ladders: Ladders,
  current: Size,
  policy: Policy,
) -> Advice {
  require current < machines.size
  claim are_trials_of(result.trials, history, machines, ladders, policy)
  claim (result.verdict is :too_little_history(_))
    == (min(history.cpu.monitored, min(history.memory.monitored, history.disk.monitored))
      < 24h * policy.min_days)
  claim if result.verdict is :recommend(chosen) { is_cheapest_fit(chosen, machines, result.trials) }
  claim if result.verdict is :nothing_fits {
    every trial in result.trials { not trial.fits() }
  }

  trials = try_sizes(history, machines, ladders, policy)
  thinnest = least_monitored(history)
  if history.series(thinnest).monitored < 24h * policy.min_days {
    return Advice { verdict: :too_little_history(thinnest), trials, runner_up: none }
  }

  match cheapest_that_fits(machines, trials, current) {
    some(chosen) => Advice {
      verdict: :recommend(chosen),
      trials,
      runner_up: dearest_below(machines, machines[chosen].price),
    }
    none => Advice { verdict: :nothing_fits, trials, runner_up: dearest_below(machines, none) }
  }
}

// No tolerance, price, order or repeat lets any recorded memory use lose its headroom.
pub proof fn memory_always_fits(
  samples: List<Sample>,
  history: History,
  machines: [Machine],
  method: Method,
  current: Size,
  policy: Policy,
) {
  require current < machines.size
  require is_true_to(history, samples, method)
  claim if advise(history, machines, method.ladders, current, policy) returns advice
      and advice.verdict is :recommend(chosen) {
    every sample in samples {
      if sample.memory is some(used) {
        used * (100 + policy.headroom) <= machines[chosen].memory * 100
      }
    }
  }

  model.gaps_count_for_nothing(history, samples, method, :memory)
}

// However far apart its samples are, a server stays as it is if too few of them have a resource.
pub proof fn gaps_are_not_history(
  samples: List<Sample>,
  history: History,
  resource: Resource,
  machines: [Machine],
  method: Method,
  current: Size,
  policy: Policy,
) {
  require current < machines.size
  require samples.count(sample => sample.load(resource) is not none) * method.interval.micros()
    < (24h * policy.min_days).micros()
  require is_true_to(history, samples, method)
  claim if advise(history, machines, method.ladders, current, policy) returns advice {
    advice.verdict is :too_little_history(_)
  }

  model.gaps_count_for_nothing(history, samples, method, resource)
}

spec fn is_cheapest_fit(chosen: Size, machines: [Machine], trials: [Trial]) -> Bool {
  chosen < machines.size == trials.size and trials[chosen].fits() and every at, trial in trials {
    if trial.fits() { machines[chosen].price <= machines[at].price }
  }
}

spec fn are_trials_of(
  trials: [Trial],
  history: History,
  machines: [Machine],
  ladders: Ladders,
  policy: Policy,
) -> Bool {
  trials.size == machines.size and every at, machine in machines {
    trials[at].memory == (history.memory.peak * (100 + policy.headroom) <= machine.memory * 100)
      and is_judged(trials[at].cpu, history.cpu, ladders[0].rungs, at, policy)
      and is_judged(trials[at].disk, history.disk, ladders[2].rungs, at, policy)
  }
}

spec fn is_judged(
  is_enough: Bool,
  series: Series,
  rungs: [Size],
  at: Size,
  policy: Policy,
) -> Bool {
  at < rungs.size
    and is_enough
      == (series.tight_on(rungs[at]) * 10_000 <= series.readings * policy.tolerance.units)
}

fn least_monitored(history: History) -> Resource {
  var least = Resource.cpu
  if history.memory.monitored < history.series(least).monitored { least = :memory }
  if history.disk.monitored < history.series(least).monitored { least = :disk }
  least
}

fn try_sizes(
  history: History,
  machines: [Machine],
  ladders: Ladders,
  policy: Policy,
) -> List<Trial> {
  claim are_trials_of(result, history, machines, ladders, policy)

  // A server that's short of processor or disk slows down, but one that's short of memory crashes.
  List.filled_by(machines.size, at => Trial {
    cpu: is_tolerable(history.cpu, ladders[Int(Resource.cpu)].rungs[at], policy),
    memory: Int(history.memory.peak) * (100 + policy.headroom) <= Int(machines[at].memory) * 100,
    disk: is_tolerable(history.disk, ladders[Int(Resource.disk)].rungs[at], policy),
  })
}

fn is_tolerable(series: Series, rung: Size, policy: Policy) -> Bool {
  series.tight_on(rung) * 10_000 <= series.readings * policy.tolerance.units
}

// At equal prices the current size wins, since a move would gain nothing, and then the first
// listed.
fn cheapest_that_fits(machines: [Machine], trials: [Trial], current: Size) -> Size? {
  require trials.size == machines.size, current < machines.size
  claim if result is some(chosen) {
    is_cheapest_fit(chosen, machines, trials)
  } else {
    every trial in trials { not trial.fits() }
  }

  var best: Size? = if trials[current].fits() { current } else { none }
  for at, machine in machines {
    if not trials[at].fits() { continue }
    if best is some(so_far) and machines[so_far].price <= machine.price { continue }
    best = at
  }

  best
}

// At equal prices the first listed wins.
fn dearest_below(machines: [Machine], ceiling: Price?) -> Size? {
  var best: Size? = none
  for at, machine in machines {
    if ceiling is some(price) and machine.price >= price { continue }
    if best is some(so_far) and machines[so_far].price >= machine.price { continue }
    best = at
  }

  best
}
