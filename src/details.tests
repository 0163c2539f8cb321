import random
import ./amounts { Amount, Thousandths }
import ./catalog { Money, Server }
import ./history { Sample }
import ./recorder { Method }

fn plain_amount(thousandths: Int) -> Text {
  Thousandths.units(thousandths).text().without_trailing_zeros().with_commas()
}

fn plain_share(part: Int, whole: Int) -> Text {
  if whole == 0 { return "-" }
  "{advice.Percent.units((part * 10_000).ceil_div(whole)).text()}%"
}

fn plain_details(outcome: Outcome, machines: [Machine], ladders: Ladders) -> Text {
  var text = "\n{printf.replace_control_chars(outcome.server.name)}\n"
  for resource in Resource.all {
    series = outcome.history.series(resource)
    text.add("  {resource.name}: {series.readings.with_noun("reading", "readings")}")
    if series.readings > 0 {
      text.add(
        " over {report.days(series.monitored)} days, peak {plain_amount(series.peak)} {resource.unit}"
      )
    }

    text.add("\n")
  }

  ceiling = max(machines[outcome.server.current].price, machines[outcome.size_after()].price)
  var rows: List<List<Text>> = [
    [
      "SIZE", "PRICE", "RESOURCE", "CAPACITY", "ENOUGH", "TIGHT", "OVERLOADS", "EXCESS",
      "WORST DAY",
    ],
  ]
  for at in List.filled_by(machines.size, at => at).sorted_by(at => machines[at].price) {
    if machines[at].price > ceiling and outcome.advice.verdict is not :nothing_fits(_) { break }
    if not outcome.policy.allowed[at] and at != outcome.server.current { continue }
    for resource in Resource.all {
      rows.push(detail_row(outcome, machines[at], at, resource, ladders))
    }
  }

  aligned =
    unicode.format_table(rows, [:left, :right, :left, :right, :left, :right, :right, :right])
  for line in aligned.lines() { text.add("  {line}\n") }
  text
}

fn detail_row(
  outcome: Outcome,
  machine: Machine,
  at: Size,
  resource: Resource,
  ladders: Ladders,
) -> List<Text> {
  series = outcome.history.series(resource)
  rung = ladders[Int(resource)].rungs[at]
  excess = series.excesses.get(rung)
  is_judged = outcome.advice.verdict is not :too_little_history(_)
  [
    machine.name,
    report.money(machine.price),
    resource.name,
    plain_amount(machine.capacity(resource)),
    if not is_judged {
      "?"
    } else if outcome.advice.trials[at].has_enough(resource) {
      "yes"
    } else {
      "no"
    },
    plain_share(series.tight_on(rung), series.monitored.micros()),
    series.overloaded_on(rung).with_commas(),
    plain_amount(excess?.total else 0),
    match excess?.worst_day {
      some(day) => "{time.Date.from_day_number(day.day)} ({day.overloaded.with_commas()} over, excess {plain_amount(day.excess)})"
      none => "-"
    },
  ]
}

fn amount_text(thousandths: Int) -> Text {
  var out = List<u8>()
  write_amount(thousandths, edit out)
  expect out.size == amount_width(thousandths)
  out.into_text_lossy()
}

test "an amount has commas, and no trailing zeros" {
  expect amount_text(1_200_500) == "1,200.5"
  expect amount_text(100_000) == "100"
  expect amount_text(Int.max_value()) == plain_amount(Int.max_value())
}

test "any amount is written as the library would" (thousandths: Size) {
  expect amount_text(thousandths) == plain_amount(thousandths)
}

test "the numbers in the line of rules have commas" {
  var out = List<u8>()
  allowed = List.filled_by(2000, at => at < 1500)
  write_rules(
    Policy {
      headroom: 1_000_000,
      tolerance: 100,
      min_days: 1,
      min_saving: 0,
      allowed: Frozen.of(allowed),
    },
    edit out,
  )
  expect out.into_text()
    == "  rules: headroom 1,000,000%, tolerance 100.00%, 1,500 of 2,000 sizes allowed\n"
}

fn any_amount(edit rng: random.Rng) -> Amount {
  i32(rng.between(1, 9) * 10.pow(rng.below(9)) + rng.below(2))
}

fn expect_plain_table(names: [Text], seed: Int) {
  var rng = random.new(seed), machines = List<Machine>(), samples = List<Sample>()
  for name in names {
    (cpu, memory, disk) = (any_amount(edit rng), any_amount(edit rng), any_amount(edit rng))
    machines.push(Machine { name, cpu, memory, disk, price: Money(rng.below(4).pow(9)) })
  }

  (cpu, memory) = (any_amount(edit rng), any_amount(edit rng))
  for hour in 0..rng.below(60) {
    samples.push(Sample { at: Moment.epoch() + 1h * hour, cpu, memory, disk: i32(rng.below(5000)) })
  }

  ladders = ladder.for_each_resource(machines, 20)
  method = Method { ladders, interval: 1h, has_details: true }
  spec given = samples
  var history = recorder.history_of(samples, method)

  // A long history's counts are wider than their titles.
  scale = 10.pow(rng.below(9))
  for edit count in history.cpu.overloaded { count *= scale }

  server = Server { name: names[0], current: rng.below(machines.size) }
  quarters_allowed = rng.below(5)
  allowed = machines.map(_ => rng.below(4) < quarters_allowed)
  policy = Policy {
    headroom: 20,
    tolerance: 1,
    min_days: 1,
    min_saving: 0,
    allowed: Frozen.of(allowed),
  }

  outcome = Outcome {
    server,
    history,
    policy,
    advice: advice.advise(history, machines, method, server.current, policy, proof_only(given)),
  }

  var out = List<u8>()
  Sheet.of(machines, ladders, shows_rules: false).write(outcome, edit out)
  expect out.into_text() == plain_details(outcome, machines, ladders)
}

test "the details match the library's table" (seed: u32, names: List<Text>) {
  expect_plain_table(names.first_items(20) + ["last"], seed)
}

test "the details match the library's table on awkward names" {
  name = each(
    "大型の機械",
    "e\u{301}tendu",
    "a\tb\r\nc",
    "\u{200e}",
    "\u{202e}abcde",
    "👩\u{200d}💻 dev",
    "\u{301}x",
    "spaced   ",
    "x\u{a0}",
  )
  for seed in 0..8 { expect_plain_table(["a", name, "b"], seed) }
}
