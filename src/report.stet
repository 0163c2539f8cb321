// Words the advice for a person to read.
import printf
import unicode
import ./advice { Advice }
import ./amounts { Resource }
import ./catalog { Machine, Money, Server }
import ./history { History }
import ./ladder { Ladders }

pub data Outcome { server: Server, history: History, advice: Advice }

// A server with no recommendation stays as it is.
fn Outcome.size_after(self) -> Size {
  if @advice.verdict is :recommend(chosen) { chosen } else { @server.current }
}

pub fn summary(outcomes: [Outcome], machines: [Machine], ladders: Ladders) -> Text {
  var rows: List<List<Text>> = [["SERVER", "CURRENT", "ADVICE", "SAVING", "OVERLOADS", "WHY"]]
  var before: Money = 0, after: Money = 0
  for outcome in outcomes {
    rows.push(summary_row(outcome, machines, ladders))
    before += machines[outcome.server.current].price
    after += machines[outcome.size_after()].price
  }

  unicode.format_table(rows, [:left, :left, :left, :right, :right])
    + "\nMonthly cost: {money(before)} now, {money(after)} as advised. Saving: {money(before - after)}.\n"
}

fn summary_row(outcome: Outcome, machines: [Machine], ladders: Ladders) -> List<Text> {
  current = machines[outcome.server.current]
  :recommend(chosen) = outcome.advice.verdict else return [
    outcome.server.name,
    current.name,
    "unchanged",
    "-",
    "-",
    reason(outcome, machines),
  ]

  overloads = Resource.all.sum(
    resource => outcome.history.series(resource).overloaded_on(ladders[Int(resource)].rungs[chosen])
  )

  [
    outcome.server.name,
    current.name,
    machines[chosen].name,
    money(current.price - machines[chosen].price),
    overloads.with_commas(),
    reason(outcome, machines),
  ]
}

fn reason(outcome: Outcome, machines: [Machine]) -> Text {
  match outcome.advice.verdict {
    :too_little_history(resource) => "too little history: {days(outcome.history.series(resource).monitored)} days of {resource.name}"
    :recommend(_) => obstacle(outcome.advice, machines) else "no size is cheaper"
    :nothing_fits =>
      "no size fits: {obstacle(outcome.advice, machines) else panic("a size is listed")}"
  }
}

fn obstacle(advice: Advice, machines: [Machine]) -> Text? {
  runner_up = try advice.runner_up
  shortfalls = advice.trials[runner_up].shortfalls().map(resource => resource.name)
  "{machines[runner_up].name} lacks {shortfalls.join(", ")}"
}

// Shows one server's tallies for each size up to the dearer of its current and advised ones, or for
// every size if nothing fits.
pub fn details(outcome: Outcome, machines: [Machine], ladders: Ladders) -> Text {
  var text = "\n{printf.replace_control_chars(outcome.server.name)}\n"
  for resource in Resource.all {
    series = outcome.history.series(resource)
    text.add("  {resource.name}: {series.readings.with_noun("reading", "readings")}")
    if series.readings > 0 {
      text.add(
        " over {days(series.monitored)} days, peak {amounts.text(series.peak)} {resource.unit}"
      )
    }

    text.add("\n")
  }

  ceiling = max(machines[outcome.server.current].price, machines[outcome.size_after()].price)
  var rows: List<List<Text>> = [
    [
      "SIZE", "PRICE", "RESOURCE", "CAPACITY", "ENOUGH", "TIGHT", "OVERLOADS", "EXCESS",
      "WORST DAY",
    ],
  ]
  for at in List.filled_by(machines.size, at => at).sorted_by(at => machines[at].price) {
    if machines[at].price > ceiling and outcome.advice.verdict is not :nothing_fits { break }
    for resource in Resource.all {
      rows.push(detail_row(outcome, machines[at], at, resource, ladders))
    }
  }

  aligned =
    unicode.format_table(rows, [:left, :right, :left, :right, :left, :right, :right, :right])
  for line in aligned.lines() { text.add("  {line}\n") }
  text
}

fn detail_row(
  outcome: Outcome,
  machine: Machine,
  at: Size,
  resource: Resource,
  ladders: Ladders,
) -> List<Text> {
  series = outcome.history.series(resource)
  rung = ladders[Int(resource)].rungs[at]
  excess = series.excesses.get(rung)
  is_judged = outcome.advice.verdict is not :too_little_history(_)
  [
    machine.name,
    money(machine.price),
    resource.name,
    amounts.text(machine.capacity(resource)),
    if not is_judged {
      "?"
    } else if outcome.advice.trials[at].has_enough(resource) {
      "yes"
    } else {
      "no"
    },
    series.tight_on(rung).with_commas(),
    series.overloaded_on(rung).with_commas(),
    amounts.text(excess?.total else 0),
    match excess?.worst_day {
      some(day) =>
        "{day.date} ({day.overloaded.with_commas()} over, excess {amounts.text(day.excess)})"
      none => "-"
    },
  ]
}

fn money(amount: Money) -> Text { amount.text().with_commas() }

// It's rounded down, so that a history that's just too short doesn't look long enough.
fn days(span: Duration) -> Text {
  tenths = span.seconds() / 8640
  "{tenths / 10}.{tenths % 10}"
}
