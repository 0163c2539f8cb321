// Words the advice for a person to read.
import unicode
import ./advice { Advice }
import ./amounts { Resource }
import ./catalog { Machine, Money }
import ./fleet { Fleet, Outcome }
import ./ladder { Ladders }

// There's only a cost with every size allowed if there are rules.
pub fn summary(fleet: Fleet, outcomes: [Outcome], cost_with_every_size: Money?) -> Text {
  (machines, ladders) = (fleet.machines, fleet.methods.usual.ladders)
  var rows: List<List<Text>> = [["SERVER", "CURRENT", "ADVICE", "SAVING", "OVERLOADS", "WHY"]]
  var before: Money = 0, after: Money = 0
  for outcome in outcomes {
    rows.push(summary_row(outcome, machines, ladders))
    before += machines[outcome.server.current].price
    after += machines[outcome.size_after()].price
  }

  var text = unicode.format_table(rows, [:left, :left, :left, :right, :right])
  text.add("\nMonthly cost: {money(before)} now, {money(after)} as advised.")
  text.add(" Saving: {money(before - after)}.\n")
  if cost_with_every_size is some(cost) { text.add("With every size allowed: {money(cost)}.\n") }
  text
}

fn summary_row(outcome: Outcome, machines: [Machine], ladders: Ladders) -> List<Text> {
  current = machines[outcome.server.current]
  chosen = outcome.advice.advised_size(outcome.server.current) else return [
    outcome.server.name,
    current.name,
    "unchanged",
    "-",
    "-",
    reason(outcome, machines),
  ]

  overloads = Resource.all.sum(
    resource => outcome.history.series(resource).overloaded_on(ladders[Int(resource)].rungs[chosen])
  )

  [
    outcome.server.name,
    current.name,
    machines[chosen].name,
    money(current.price - machines[chosen].price),
    overloads.with_commas(),
    reason(outcome, machines),
  ]
}

fn reason(outcome: Outcome, machines: [Machine]) -> Text {
  match outcome.advice.verdict {
    :recommend(_, some(next_down)) => obstacle(next_down, outcome.advice, machines)
    :recommend(cheapest, none) => {
      if machines.any(machine => machine.price < machines[cheapest].price) {
        "no cheaper size is allowed"
      } else {
        "no size is cheaper"
      }
    }
    :keep(cheapest) => {
      saving = machines[outcome.server.current].price - machines[cheapest].price
      "{machines[cheapest].name} saves only {money(saving)}"
    }
    :nothing_fits(some(dearest)) => {
      kind: Str = if outcome.policy.allowed.has(false) { "allowed size" } else { "size" }
      "no {kind} fits: {obstacle(dearest, outcome.advice, machines)}"
    }
    :nothing_fits(none) => "no size is allowed"
    :too_little_history(resource) => "too little history: {days(outcome.history.series(resource).monitored)} days of {resource.name}"
  }
}

fn obstacle(size: Size, advice: Advice, machines: [Machine]) -> Text {
  shortfalls = advice.trials[size].shortfalls().map(resource => resource.name)
  "{machines[size].name} lacks {shortfalls.join(", ")}"
}

pub fn money(amount: Money) -> Text { amount.text().with_commas() }

// It's rounded down, so that a history that's just too short doesn't look long enough.
pub fn days(span: Duration) -> Text {
  tenths = span.seconds() / 8640
  "{tenths / 10}.{tenths % 10}"
}
