// Words the advice for a person to read.
import unicode
import ./advice { Advice, Policy }
import ./amounts { Resource }
import ./catalog { Machine, Money, Server }
import ./history { History }
import ./ladder { Ladders }

pub data Outcome { server: read Server, history: read History, policy: read Policy, advice: Advice }

pub fn Outcome.size_after(self) -> Size { @advice.size_after(@server.current) }

pub fn summary(outcomes: [Outcome], machines: [Machine], ladders: Ladders) -> Text {
  var rows: List<List<Text>> = [["SERVER", "CURRENT", "ADVICE", "SAVING", "OVERLOADS", "WHY"]]
  var before: Money = 0, after: Money = 0
  for outcome in outcomes {
    rows.push(summary_row(outcome, machines, ladders))
    before += machines[outcome.server.current].price
    after += machines[outcome.size_after()].price
  }

  unicode.format_table(rows, [:left, :left, :left, :right, :right])
    + "\nMonthly cost: {money(before)} now, {money(after)} as advised. Saving: {money(before - after)}.\n"
}

fn summary_row(outcome: Outcome, machines: [Machine], ladders: Ladders) -> List<Text> {
  current = machines[outcome.server.current]
  :recommend(chosen) = outcome.advice.verdict else return [
    outcome.server.name,
    current.name,
    "unchanged",
    "-",
    "-",
    reason(outcome, machines),
  ]

  overloads = Resource.all.sum(
    resource => outcome.history.series(resource).overloaded_on(ladders[Int(resource)].rungs[chosen])
  )

  [
    outcome.server.name,
    current.name,
    machines[chosen].name,
    money(current.price - machines[chosen].price),
    overloads.with_commas(),
    reason(outcome, machines),
  ]
}

fn reason(outcome: Outcome, machines: [Machine]) -> Text {
  if outcome.advice.passed_over is some(cheapest) {
    saving = machines[outcome.server.current].price - machines[cheapest].price
    return "{machines[cheapest].name} saves only {money(saving)}"
  }

  match outcome.advice.verdict {
    :too_little_history(resource) => "too little history: {days(outcome.history.series(resource).monitored)} days of {resource.name}"
    :recommend(chosen) => obstacle(outcome.advice, machines) else {
      if machines.any(machine => machine.price < machines[chosen].price) {
        "no cheaper size is allowed"
      } else {
        "no size is cheaper"
      }
    }
    :nothing_fits => match obstacle(outcome.advice, machines) {
      some(dearest) if outcome.policy.allowed.has(false) => "no allowed size fits: {dearest}"
      some(dearest) => "no size fits: {dearest}"
      none => "no size is allowed"
    }
  }
}

fn obstacle(advice: Advice, machines: [Machine]) -> Text? {
  runner_up = try advice.runner_up
  shortfalls = advice.trials[runner_up].shortfalls().map(resource => resource.name)
  "{machines[runner_up].name} lacks {shortfalls.join(", ")}"
}

pub fn money(amount: Money) -> Text { amount.text().with_commas() }

// It's rounded down, so that a history that's just too short doesn't look long enough.
pub fn days(span: Duration) -> Text {
  tenths = span.seconds() / 8640
  "{tenths / 10}.{tenths % 10}"
}
