// A plain model of a whole run, from the text of the files to the words of the summary. It shares
// no code with the tool, or with the other plain models.
import random
import server/scenarios { run_command }
import ../main { Feed, Scene, header, lists, price_header }

// Every list of three is in this order.
const resources: List<Text> = ["cpu", "memory", "disk"]

type Offer { name: Text, room: List<Int>, cents: Int, family: Int }
type Usage { name: Text, current: Size, loads: List<List<Int>> }  // a load for each monitored day
type Percents { headroom: Int, tolerance: Int }

// A row of rules. Its patterns have a star only at the end, and a blank cell is empty or none.
type Ruling { server: Text, sizes: List<Text>, same: List<Text>, headroom: Int?, tolerance: Int? }

fn is_match(pattern: Str, name: Str) -> Bool {
  if pattern.strip_suffix("*") is some(start) { name.starts_with(start) } else { name == pattern }
}

fn Usage.percents(self, rulings: [Ruling], options: Percents) -> Percents {
  own = rulings.filter(row => is_match(row.server, @name))
  Percents {
    headroom: own.filter_map(row => row.headroom).last() else options.headroom,
    tolerance: own.filter_map(row => row.tolerance).last() else options.tolerance,
  }
}

fn Usage.allows(self, offer: Offer, offers: [Offer], rulings: [Ruling]) -> Bool {
  own = rulings.filter(row => is_match(row.server, @name))
  sizes = own.last_where(row => not row.sizes.is_empty())?.sizes else ["*"]
  same = own.last_where(row => not row.same.is_empty())?.same else ["-"]
  sizes.any(pattern => is_match(pattern, offer.name))
    and (not same.has("family") or offer.family == offers[@current].family)
    and (not same.has("monthly_price") or offer.cents == offers[@current].cents)
}

fn dollars(cents: Int) -> Text {
  "{if cents < 0 { "-" } else { "" }}{cents.abs() / 100}.{(cents.abs() % 100).zero_pad(2)}"
}

fn Usage.lacks(self, offer: Offer, percents: Percents) -> List<Text> {
  var lacking = List<Text>()
  for at, loads in @loads {
    tight = loads.count(load => load * (100 + percents.headroom) > offer.room[at] * 100)
    tolerance = if resources[at] == "memory" { 0 } else { percents.tolerance }
    if tight * 100 > loads.size * tolerance { lacking.push(resources[at]) }
  }

  lacking
}

fn Usage.overloads(self, offer: Offer) -> Int {
  [0, 1, 2].sum(at => @loads[at].count(load => load > offer.room[at]))
}

// Returns the server's size afterward, and the columns from ADVICE on.
fn Usage.plain_advice(
  self,
  offers: [Offer],
  percents: Percents,
  rulings: [Ruling],
  least_cents: Int,
) -> (Size, Text) {
  thinnest = @loads.find_min_by(loads => loads.size) else panic("there are three")
  days = @loads[thinnest].size
  if days < 2 {
    return (@current, "unchanged - - too little history: {days}.0 days of {resources[thinnest]}")
  }

  allowed = offers.filter(offer => @allows(offer, offers, rulings))
  if allowed.is_empty() { return (@current, "unchanged - - no size is allowed") }

  best = List
    .filled_by(offers.size, at => at)
    .filter(at => allowed.has(offers[at]) and @lacks(offers[at], percents).is_empty())
    .min_by(at => (offers[at].cents, at != @current))
  cheaper = offers.filter(offer => best is not some(at) or offer.cents < offers[at].cents)
  why = match cheaper.filter(offer => allowed.has(offer)).min_by(offer => -offer.cents) {
    some(next) => "{next.name} lacks {@lacks(next, percents).join(", ")}"
    none if cheaper.is_empty() => "no size is cheaper"
    none => "no cheaper size is allowed"
  }

  kind: Str = if allowed == offers { "size" } else { "allowed size" }
  chosen = best else return (@current, "unchanged - - no {kind} fits: {why}")
  now = offers[@current]
  saving = now.cents - offers[chosen].cents
  may_stay = allowed.has(now) and @lacks(now, percents).is_empty()
  if may_stay and chosen != @current and saving < least_cents {
    pennies = "{offers[chosen].name} saves only {dollars(saving)}"
    return (@current, "{now.name} 0.00 {@overloads(now)} {pennies}")
  }

  (chosen, "{offers[chosen].name} {dollars(saving)} {@overloads(offers[chosen])} {why}")
}

fn plain_summary(
  fleet: [Usage],
  offers: [Offer],
  options: Percents,
  rulings: [Ruling]?,
  least_cents: Int,
) -> List<Text> {
  var lines: List<Text> = ["SERVER CURRENT ADVICE SAVING OVERLOADS WHY"], now = 0, advised = 0
  var unlimited = 0
  for usage in fleet {
    percents = usage.percents(rulings else [], options)
    (after, columns) = usage.plain_advice(offers, percents, rulings else [], least_cents)
    lines.push("{usage.name} {offers[usage.current].name} {columns}")
    now += offers[usage.current].cents
    advised += offers[after].cents
    unlimited += offers[usage.plain_advice(offers, percents, [], least_cents).0].cents
  }

  costs = "{dollars(now)} now, {dollars(advised)} as advised. Saving: {dollars(now - advised)}."
  lines.append(["", "Monthly cost: {costs}"])
  if rulings is not none { lines.push("With every size allowed: {dollars(unlimited)}.") }
  lines
}

fn any_pattern(edit rng: random.Rng, letter: Str, longest: Int) -> Text {
  length = rng.between(0, longest)
  letter.repeat(length) + if length == 0 or rng.below(2) == 0 { "*" } else { "" }
}

fn any_ruling(edit rng: random.Rng, fleet_size: Int, sizes: Int) -> Ruling {
  choices: List<List<Text>> = [[], [], ["-"], ["family"], ["monthly_price", "family"]]
  Ruling {
    server: any_pattern(edit rng, "s", fleet_size + 1),
    sizes: List.filled_by(rng.below(3), _ => any_pattern(edit rng, "m", sizes)),
    same: choices[rng.below(choices.size)],
    headroom: if rng.below(2) == 0 { rng.below(4) * 25 } else { none },
    tolerance: if rng.below(2) == 0 { rng.below(5) * 25 } else { none },
  }
}

fn Offer.line(self) -> Text {
  "{@name},{@room[0]},{@room[1]},{@room[2]},{dollars(@cents)},{@family}\n"
}

fn Ruling.line(self) -> Text {
  numbers = [@headroom, @tolerance].map(cell => cell.map(number => "{number}") else "")
  "{@server},{@sizes.join("|")},{@same.join(" | ")},{numbers.join(",")}\n"
}

// Adds a row for each of some days, with gaps.
fn any_usage(edit rng: random.Rng, name: Str, sizes: Int, edit rows: List<Text>) -> Usage {
  var usage = Usage { name, current: rng.below(sizes), loads: [[], [], []] }
  top = rng.between(1, 10)
  for day in 0..rng.below(9) {
    var row = "{day * 86_400},{name}"
    for edit loads in usage.loads {
      row.add(",")
      if rng.below(5) == 0 { continue }
      load = rng.below(top)
      loads.push(load)
      row.add("{load}")
    }

    rows.push("{row}\n")
  }

  usage
}

fn expect_plain_summary(seed: u32, feed: Feed, has_rules: Bool, least_cents: Int? = none) {
  // Each name starts with the next one, so only an exact match finds the right size or server.
  var rng = random.new(seed), rows = List<Text>()
  sizes = rng.between(1, 5)
  offers = List.filled_by(sizes, at => Offer {
    name: "m".repeat(sizes - at),
    room: List.filled_by(3, _ => rng.between(1, 12)),
    cents: rng.below(4) * 1205,
    family: rng.below(2),
  })

  count = rng.below(5)
  fleet = List.filled_by(count, at => any_usage(edit rng, "s".repeat(count - at), sizes, edit rows))
  percents = Percents { headroom: rng.below(4) * 25, tolerance: rng.below(5) * 25 }
  rows.push("0,stray,99,99,99\n")
  if feed is not :ordered_file { rng.shuffle(edit rows) }

  rulings = List.filled_by(
    if has_rules { rng.below(7) } else { 0 },
    _ => any_ruling(edit rng, count, sizes),
  )
  var warnings = ""
  for at, row in rulings {
    if fleet.any(usage => is_match(row.server, usage.name)) { continue }
    warnings.add(
      "size-advisor: rules: {row.server} matches no server in servers, on line {at + 2}\n"
    )
  }

  scene = Scene {
    prices: "{price_header},family\n" + offers.map(offer => offer.line()).join(""),
    servers: "server,size\n" + fleet.map(it => "{it.name},{offers[it.current].name}\n").join(""),
    samples: header + rows.join(""),
    rules: "server,sizes,same,headroom,tolerance\n" + rulings.map(row => row.line()).join(""),
  }

  scene.play(() => {
    var options = "{lists} --interval 24h --min-days 2"
    options.add(" --headroom {percents.headroom} --tolerance {percents.tolerance}")
    if has_rules { options.add(" --rules rules") }
    if least_cents is some(cents) { options.add(" --min-saving {dollars(cents)}") }
    file: Str = if feed is :pipe { "-" } else { "samples" }
    result = run_command("{options} {file}", input: scene.samples)
    expect result.stdout.lines().map(line => line.words().list().join(" ")) == plain_summary(
      fleet,
      offers,
      percents,
      if has_rules { rulings[..] } else { none },
      least_cents else 0,
    )
    expect (result.exit_code, result.stderr)
      == (0, "{warnings}size-advisor: stray isn't in servers, so its samples weren't used\n")
  })
}

test "the summary without rules matches a plain model" (seed: u32, feed: Feed) with scenarios {
  set_time_limit(120s)
  expect_plain_summary(seed, feed, has_rules: false)
}

test "the summary with rules matches a plain model" (seed: u32, feed: Feed) with scenarios {
  set_time_limit(120s)
  expect_plain_summary(seed, feed, has_rules: true)
}

// The sizes' prices are multiples of 12.05, so a saving is often exactly enough, or a cent short.
test "the summary with --min-saving matches a plain model" (seed: u32, feed: Feed, has_rules: Bool)
    with scenarios {
  set_time_limit(120s)
  expect_plain_summary(seed, feed, has_rules, least_cents: each(1205, 1206, 3616))
}
