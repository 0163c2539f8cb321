// Why a history's peak and tight times say which sizes have enough for its samples.
part of advice

spec fn are_read_off(
  trials: [Trial],
  history: History,
  machines: [Machine],
  ladders: Ladders,
  policy: Policy,
) -> Bool {
  trials.size == machines.size and every at, machine in machines {
    trials[at].memory == (history.memory.peak * (100 + policy.headroom) <= machine.memory * 100)
      and is_judged(trials[at].cpu, history.cpu, ladders[0].rungs, at, policy)
      and is_judged(trials[at].disk, history.disk, ladders[2].rungs, at, policy)
  }
}

spec fn is_judged(
  has_enough: Bool,
  series: Series,
  rungs: [Size],
  at: Size,
  policy: Policy,
) -> Bool {
  at < rungs.size
    and has_enough
      == (series.tight_on(rungs[at]) * 10_000 <= series.monitored.micros() * policy.tolerance.units)
}

proof fn comfortable_decides(comfortable: Amount, capacity: Amount, headroom: Headroom) {
  require every load: Amount {
    (load <= comfortable) == (load * (100 + headroom) <= capacity * 100)
  }

  claim comfortable == capacity * 100 / (100 + headroom)
}

proof fn peak_decides(peak: Amount, events: [Point], capacity: Amount, headroom: Headroom) {
  require model.is_peak(peak, model.loads_of(events))
  claim (peak * (100 + headroom) <= capacity * 100)
    == (count_tight(events, capacity, headroom) == 0)
}

proof fn trials_are_right(
  trials: [Trial],
  history: History,
  samples: [Sample],
  machines: [Machine],
  method: Method,
  policy: Policy,
) {
  require is_true_to(history, samples, method),
    ladder.are_for(method.ladders, machines, policy.headroom)
  require are_read_off(trials, history, machines, method.ladders, policy)
  claim are_trials_of(trials, samples, machines, policy, method.interval)

  prove every at, machine in machines {
    every resource: Resource {
      trials[at].has_enough(resource) == is_enough(
        machine.capacity(resource),
        events_in(samples, resource),
        resource,
        policy,
        method.interval,
      )
    }
  } by {
    if resource is :memory {
      peak_decides(
        history.memory.peak,
        events_in(samples, :memory),
        machine.memory,
        policy.headroom,
      )
    } else {
      each_size_has_its_tallies(history, samples, machines, method, policy.headroom, resource, at)
    }
  }
}

proof fn tight_is_above(events: [Point], capacity: Amount, headroom: Headroom) {
  claim count_tight(events, capacity, headroom)
    == model.total(model.loads_of(events), :count(capacity * 100 / (100 + headroom)))
}

proof fn same_load_needs_the_same(
  a: [Sample],
  b: [Sample],
  resource: Resource,
  policy: Policy,
  interval: Interval,
) {
  spec (first, second) = (events_in(a, resource), events_in(b, resource))

  require model.are_same_load(first, second, interval)

  claim monitored(first, interval) == monitored(second, interval) by {
    model.same_load_has_same_time(
      model.points_of(a, resource),
      model.points_of(b, resource),
      amounts.nan,
      interval,
    )
  }

  claim every capacity: Amount {
    is_enough(capacity, first, resource, policy, interval)
      == is_enough(capacity, second, resource, policy, interval)
  } by {
    model.same_load_has_same_time(
      model.points_of(a, resource),
      model.points_of(b, resource),
      capacity * 100 / (100 + policy.headroom),
      interval,
    )
    tight_is_above(first, capacity, policy.headroom)
  }
}
