// Finds the servers that were judged on samples which stopped long before the fleet's newest.
import ./amounts { Resource }
import ./fleet { Outcome }
import ./history { History, Sample }
import ./model { is_true_to }
import ./recorder { Methods }

pub const max_days = 14

// The earliest of a server's three last readings.
pub data Stop { resource: Resource, at: Moment }

// There's an item for each server, which is none unless it needs a warning.
pub fn stops(outcomes: [Outcome]) -> List<Stop?> {
  claim result.size == outcomes.size and every at, outcome in outcomes {
    (result[at] is not none)
      == (outcome.advice.verdict is not :too_little_history(_)
        and any other in outcomes { is_behind(outcome.history, other.history) })
  }

  claim every at, outcome in outcomes {
    if result[at] is some(stop) { is_earliest(stop, outcome.history) }
  }

  newest = newest_reading(outcomes)
  outcomes.map(outcome => {
    if outcome.advice.verdict is :too_little_history(_) { return none }
    stop = try earliest_stop(outcome.history)
    if (try newest) - stop.at > 24h * max_days { stop } else { none }
  })
}

fn newest_reading(outcomes: [Outcome]) -> Moment? {
  claim every outcome in outcomes {
    every resource: Resource {
      if outcome.history.series(resource).last_reading is some(last) {
        result is some(newest) and last <= newest
      }
    }
  }

  claim result is none or any outcome in outcomes {
    any resource: Resource { outcome.history.series(resource).last_reading == result }
  }

  var newest: Moment? = none
  for outcome in outcomes {
    for resource in Resource.all {
      last = outcome.history.series(resource).last_reading else continue
      newest = max(newest else last, last)
    }
  }

  newest
}

fn earliest_stop(history: History) -> Stop? {
  claim if result is some(stop) {
    is_earliest(stop, history)
  } else {
    every resource: Resource { history.series(resource).last_reading is none }
  }

  var earliest: Stop? = none
  for resource in Resource.all {
    at = history.series(resource).last_reading else continue
    if earliest is not some(stop) or at < stop.at { earliest = Stop { resource, at } }
  }

  earliest
}

// Some last reading of the first is more than 14 days before one of the other's.
spec fn is_behind(history: History, other: History) -> Bool {
  any own: Resource {
    any theirs: Resource {
      history.series(own).last_reading is some(last)
        and other.series(theirs).last_reading is some(later)
        and later.micros() - last.micros() > 14 * 86_400_000_000
    }
  }
}

spec fn is_earliest(stop: Stop, history: History) -> Bool {
  history.series(stop.resource).last_reading == stop.at and every resource: Resource {
    history.series(resource).last_reading is not some(last) or stop.at <= last
  }
}

// Rule 10 of NOTES.md, from the samples alone: one load of any server, long after all of a
// resource's, is enough.
pub proof fn old_samples_are_never_missed(
  outcomes: [Outcome],
  samples: [List<Sample>],
  methods: Methods,
  server: Size,
  resource: Resource,
  other: Size,
  newer: Sample,
  theirs: Resource,
) {
  require server < outcomes.size, other < outcomes.size, samples.size == outcomes.size
  require every at, outcome in outcomes {
    is_true_to(outcome.history, samples[at], methods.for_server(at))
  }

  require outcomes[server].advice.verdict is not :too_little_history(_)
  require samples[other].has(newer), newer.load(theirs) is not none
  require any sample in samples[server] { sample.load(resource) is not none }
  require every sample in samples[server] {
    sample.load(resource) is none or newer.at - sample.at > 336h
  }

  claim if stops(outcomes) returns found { found[server] is not none }

  model.last_reading_is_the_latest_load(
    outcomes[server].history,
    samples[server],
    methods.for_server(server),
    resource,
  )
  model.last_reading_is_the_latest_load(
    outcomes[other].history,
    samples[other],
    methods.for_server(other),
    theirs,
  )
}
