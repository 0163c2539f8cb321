// Tries one server's history on every size in the price list, and chooses among them.
import ./amounts { Amount, Resource }
import ./catalog { Machine, Price }
import ./history { History, Interval, Overloads, Sample, Series }
import ./overload { Limits }

pub type Headroom = Int where 0 <= it <= 1_000_000, "has to be from 0 to 1,000,000"
pub type Percent = Decimal(2)
pub type Tolerance = Percent where 0 <= it <= 100, "has to be from 0 to 100"
pub type MinDays = Int where it >= 1, "has to be at least 1"

pub data Policy {
  headroom: Headroom,    // the percentage that's added to each load
  tolerance: Tolerance,  // the percentage of processor or disk readings that may lack headroom
  min_days: MinDays,
}

// How one resource of one size would have fared.
pub data Finding { overloads: Overloads, is_enough: Bool }

pub data Trial { cpu: Finding, memory: Finding, disk: Finding }

pub fn Trial.finding(self, resource: Resource) -> read Finding {
  match resource {
    :cpu => @cpu
    :memory => @memory
    :disk => @disk
  }
}

pub fn Trial.fits(self) -> Bool {
  claim result == every resource: Resource { @finding(resource).is_enough }

  @cpu.is_enough and @memory.is_enough and @disk.is_enough
}

// The resources that rule this size out.
pub fn Trial.shortfalls(self) -> List<Resource> {
  Resource.all.filter(resource => not @finding(resource).is_enough)
}

// Sizes are named by their positions in the price list.
pub type Verdict =
  | recommend(Size)
  | too_little_history(Resource)  // the resource that was monitored least
  | nothing_fits

pub data Advice {
  verdict: Verdict,
  trials: List<Trial>,  // one for each size
  // The next size down in price from the recommended one, or the dearest if nothing fits. Its
  // shortfalls are what prevents going smaller.
  runner_up: Size?,
}

pub fn advise(history: History, machines: [Machine], current: Size, policy: Policy) -> Advice {
  require current < machines.size
  claim are_trials_of(result.trials, history, machines, policy)
  claim (result.verdict is :too_little_history(_))
    == (min(history.cpu.monitored, min(history.memory.monitored, history.disk.monitored))
      < 24h * policy.min_days)
  claim if result.verdict is :recommend(chosen) { is_cheapest_fit(chosen, machines, result.trials) }
  claim if result.verdict is :nothing_fits {
    every trial in result.trials { not trial.fits() }
  }

  trials = try_sizes(history, machines, policy)
  thinnest = least_monitored(history)
  if history.series(thinnest).monitored < 24h * policy.min_days {
    return Advice { verdict: :too_little_history(thinnest), trials, runner_up: none }
  }

  match cheapest_that_fits(machines, trials, current) {
    some(chosen) => Advice {
      verdict: :recommend(chosen),
      trials,
      runner_up: dearest_below(machines, machines[chosen].price),
    }
    none => Advice { verdict: :nothing_fits, trials, runner_up: dearest_below(machines, none) }
  }
}

// No tolerance, price, order or repeat lets any recorded memory use lose its headroom.
pub proof fn memory_always_fits(
  samples: List<Sample>,
  interval: Interval,
  machines: [Machine],
  current: Size,
  policy: Policy,
) {
  require current < machines.size
  claim if History.of(samples, interval) returns history
      and advise(history, machines, current, policy) returns advice
      and advice.verdict is :recommend(chosen) {
    every sample in samples {
      if sample.memory is some(used) {
        used * (100 + policy.headroom) <= machines[chosen].memory * 100
      }
    }
  }
}

// However far apart its samples are, a server stays as it is if too few of them have a resource.
pub proof fn gaps_are_not_history(
  samples: List<Sample>,
  interval: Interval,
  resource: Resource,
  machines: [Machine],
  current: Size,
  policy: Policy,
) {
  require current < machines.size
  require samples.count(sample => sample.load(resource) is not none) * interval.micros()
    < (24h * policy.min_days).micros()
  claim if History.of(samples, interval) returns history
      and advise(history, machines, current, policy) returns advice {
    advice.verdict is :too_little_history(_)
  }
}

spec fn is_cheapest_fit(chosen: Size, machines: [Machine], trials: [Trial]) -> Bool {
  chosen < machines.size == trials.size and trials[chosen].fits() and every at, trial in trials {
    if trial.fits() { machines[chosen].price <= machines[at].price }
  }
}

spec fn are_trials_of(
  trials: [Trial],
  history: History,
  machines: [Machine],
  policy: Policy,
) -> Bool {
  trials.size == machines.size and every at, machine in machines {
    is_finding_of(trials[at].cpu, history.cpu, :cpu, machine.cpu, policy)
      and is_finding_of(trials[at].memory, history.memory, :memory, machine.memory, policy)
      and is_finding_of(trials[at].disk, history.disk, :disk, machine.disk, policy)
  }
}

spec fn is_finding_of(
  finding: Finding,
  series: Series,
  resource: Resource,
  capacity: Amount,
  policy: Policy,
) -> Bool {
  series.has_overloads(finding.overloads, limits_for(capacity, policy.headroom))
    and finding.is_enough
      == if resource is :memory {
        series.peak * (100 + policy.headroom) <= capacity * 100
      } else {
        finding.overloads.total.tight * 10_000 <= series.readings * policy.tolerance.units
      }
}

fn least_monitored(history: History) -> Resource {
  var least = Resource.cpu
  if history.memory.monitored < history.series(least).monitored { least = :memory }
  if history.disk.monitored < history.series(least).monitored { least = :disk }
  least
}

fn limits_for(capacity: Amount, headroom: Headroom) -> Limits {
  claim result.capacity == capacity
  claim every load: Amount {
    (load <= result.comfortable) == (load * (100 + headroom) <= capacity * 100)
  }

  Limits { comfortable: i32(Int(capacity) * 100 / (100 + headroom)), capacity }
}

fn try_sizes(history: History, machines: [Machine], policy: Policy) -> List<Trial> {
  claim are_trials_of(result, history, machines, policy)

  cpu = try_resource(history.cpu, :cpu, machines, policy)
  memory = try_resource(history.memory, :memory, machines, policy)
  disk = try_resource(history.disk, :disk, machines, policy)
  List.filled_by(machines.size, i => Trial { cpu: cpu[i], memory: memory[i], disk: disk[i] })
}

// A long price list has few different capacities, so each of those is tallied only once.
fn try_resource(
  series: Series,
  resource: Resource,
  machines: [Machine],
  policy: Policy,
) -> List<Finding> {
  claim result.size == machines.size
  claim every at, machine in machines {
    is_finding_of(result[at], series, resource, machine.capacity(resource), policy)
  }

  var findings = List<Finding>(), by_capacity = Map<Amount, Finding>()
  for machine in machines {
    invariant every known, finding in by_capacity {
      is_finding_of(finding, series, resource, known, policy)
    }

    capacity = machine.capacity(resource)
    if not by_capacity.has(capacity) {
      by_capacity[capacity] = try_capacity(series, resource, capacity, policy)
    }

    findings.push(by_capacity[capacity])
  }

  findings
}

fn try_capacity(series: Series, resource: Resource, capacity: Amount, policy: Policy) -> Finding {
  claim is_finding_of(result, series, resource, capacity, policy)

  limits = limits_for(capacity, policy.headroom)
  overloads = series.overloads(limits)
  is_enough = match resource {
    // A server that's short of processor or disk slows down, but one that's short of memory
    // crashes.
    :memory => series.peak <= limits.comfortable
    :cpu | :disk => overloads.total.tight * 10_000 <= series.readings * policy.tolerance.units
  }

  Finding { overloads, is_enough }
}

// At equal prices the current size wins, since a move would gain nothing, and then the first
// listed.
fn cheapest_that_fits(machines: [Machine], trials: [Trial], current: Size) -> Size? {
  require trials.size == machines.size, current < machines.size
  claim if result is some(chosen) {
    is_cheapest_fit(chosen, machines, trials)
  } else {
    every trial in trials { not trial.fits() }
  }

  var best: Size? = if trials[current].fits() { current } else { none }
  for at, machine in machines {
    if not trials[at].fits() { continue }
    if best is some(so_far) and machines[so_far].price <= machine.price { continue }
    best = at
  }

  best
}

// At equal prices the first listed wins.
fn dearest_below(machines: [Machine], ceiling: Price?) -> Size? {
  var best: Size? = none
  for at, machine in machines {
    if ceiling is some(price) and machine.price >= price { continue }
    if best is some(so_far) and machines[so_far].price >= machine.price { continue }
    best = at
  }

  best
}
