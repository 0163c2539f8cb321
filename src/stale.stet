// Finds the servers that were judged on samples which stopped long before the fleet's newest.
import time
import ./amounts { Resource }
import ./history { History }
import ./report { Outcome }

const max_days = 14

// The earliest of a server's three last readings.
pub data Stop { resource: Resource, at: Moment }

pub fn Stop.warning(self, server: Str) -> Text {
  "{server} has no reading of {@resource.name} after {time.date(@at)}, more than {max_days} days before the latest of any server"
}

// There's an item for each server, which is none unless it needs a warning.
pub fn stops(outcomes: [Outcome]) -> List<Stop?> {
  newest =
    outcomes.filter_map(outcome => last_readings(outcome.history).map(last => last.at).max()).max()
  outcomes.map(outcome => {
    if outcome.advice.verdict is :too_little_history(_) { return none }
    stop = try last_readings(outcome.history).min_by(last => last.at)
    if (try newest) - stop.at > 24h * max_days { stop } else { none }
  })
}

fn last_readings(history: History) -> List<Stop> {
  Resource.all.filter_map(resource => Stop {
    resource,
    at: try history.series(resource).last_reading,
  })
}
