// What the tests in end_to_end/ share. They run the real main on a simulated machine.
import random
import server/scenarios { CommandResult, run_command }

pub const lists = "--prices prices --servers servers"

pub const header = "time,server,cpu_cores,memory_gib,disk_mb_s\n"

pub const price_header = "size,cpu_cores,memory_gib,disk_mb_s,monthly_price"

// The files that a test starts with. Each one is named after its field.
pub data Scene { prices: Text, servers: Text, samples: Text = header, rules: Text? = none }

pub fn Scene.play(self, steps: fn()) {
  var files: List<(Str, [u8])> = [
    ("prices", @prices.bytes),
    ("servers", @servers.bytes),
    ("samples", @samples.bytes),
  ]
  if @rules is some(rules) { files.push(("rules", rules.bytes)) }
  scenarios.run(main, autostart: false, files: files, steps)
}

// Each server has its name, its size, and its loads on one day, which are spread evenly over it.
pub fn Scene.of(prices: Str, fleet: [(Str, Str, [Str])], take rules: Text? = none) -> Scene {
  var servers = "server,size\n", rows = List<Text>()
  for (name, size, loads) in fleet {
    servers.add("{name},{size}\n")
    for at, load in loads {
      rows.push("2026-03-01T{(24 * at / loads.size).zero_pad(2)}:00:00Z,{name},{load}\n")
    }
  }

  Scene { prices, servers, samples: header + rows.sorted().join(""), rules }
}

// How the samples reach the tool.
pub type Feed = ordered_file | shuffled_file | pipe

pub fn refusal(message: Str) -> CommandResult {
  CommandResult { exit_code: 2, stderr: "size-advisor: {message}\n" }
}

pub fn unended(file: Str) -> Text {
  "size-advisor: {file}: its last line has no line ending, and may have been cut off\n"
}

pub fn stopped(server: Str, resource: Str, day: Str) -> Text {
  "size-advisor: {server} has no reading of {resource} after {day}, more than 14 days before the latest of any server\n"
}

// Runs the tool, and returns the server's row of the summary, with single spaces.
pub fn row_of(server: Str, arguments: Str, input: Str = "") -> Text {
  output = run_command(arguments, input: input).stdout
  row = output.lines().first_where(line => line.starts_with(server)) else return output
  row.words().list().join(" ")
}

const mixed_prices = """
  size,cpu_cores,memory_gib,disk_mb_s,monthly_price
  large,8,32,400,1200
  small,2,8,100,300.50
  medium,4,16,200,600

  """

const mixed_servers = """
  server,size
  idle,large
  cache,large
  batch,large
  full,small
  huge,medium
  patchy,large
  silent,large

  """

pub const mixed_samples = """
  time,server,cpu_cores,memory_gib,disk_mb_s
  2026-03-01T00:00:00Z,idle,0.1,1,1
  2026-03-02T00:00:00Z,idle,0.1,1,1
  2026-03-01T00:00:00Z,cache,0.1,13.333,1
  2026-03-02T00:00:00Z,cache,0.1,1,1
  2026-03-01T00:00:00Z,batch,2.5,1,90
  2026-03-02T00:00:00Z,batch,5.25,1,250
  2026-03-01T00:00:00Z,full,1,7.5,1
  2026-03-02T00:00:00Z,full,1,7.5,1
  2026-03-01T00:00:00Z,huge,1,30,1
  2026-03-02T00:00:00Z,huge,1,1,1
  2026-03-01T00:00:00Z,patchy,0.1,1,1
  2026-09-01T00:00:00Z,patchy,0.1,,1

  """

// With `--interval 24h --min-days 2`, each of its servers gets another kind of advice.
pub const mixed_fleet = Scene {
  prices: mixed_prices,
  servers: mixed_servers,
  samples: mixed_samples,
}

pub const mixed_summary = """
  SERVER  CURRENT  ADVICE      SAVING  OVERLOADS  WHY
  idle    large    small       899.50          0  no size is cheaper
  cache   large    medium      600.00          0  small lacks memory
  batch   large    large         0.00          0  medium lacks cpu, disk
  full    small    medium     -299.50          0  small lacks memory
  huge    medium   unchanged        -          -  no size fits: large lacks memory
  patchy  large    unchanged        -          -  too little history: 1.0 days of memory
  silent  large    unchanged        -          -  too little history: 0.0 days of cpu

  Monthly cost: 6,900.50 now, 5,700.50 as advised. Saving: 1,200.00.

  """

// `patchy` has too little history, but its reading in September is still the newest.
pub fn mixed_warnings() -> Text {
  ["idle", "cache", "batch", "full", "huge"]
    .map(name => stopped(name, "cpu", "2026-03-02"))
    .join("")
}

pub const three_sizes = "{price_header}\nsmall,2,4,100,35\nmedium,4,8,200,70\nlarge,8,16,400,140\n"

// Three servers on `large`, each with a day of load that would fit on `small`.
pub const idle_fleet = Scene {
  prices: "{price_header}\nsmall,2,4,100,20\nlarge,8,32,400,80\n",
  servers: "server,size\napp,large\ndb,large\nweb,large\n",
  samples: header + idle_day("app", 1) + idle_day("db", 1) + idle_day("web", 1),
}

// The day is in March 2026.
pub fn idle_day(server: Str, day: Int) -> Text {
  ["00", "12"].map(hour => "2026-03-{day.zero_pad(2)}T{hour}:00:00Z,{server},1,2,10\n").join("")
}

pub const family_prices = """
  size,family,cpu_cores,memory_gib,disk_mb_s,monthly_price
  c.small,c,2,4,100,30
  m.small,m,2,8,100,35
  c.medium,c,4,8,200,60
  m.medium,m,4,16,200,70
  c.large,c,8,16,400,120
  m.large,m,8,32,400,140

  """

// A day of load that fits on the smallest of `family_prices`.
pub const light: [Str] = ["1,3,50", "1,3,50"]

// The rules limit each server by other columns, so its details list other sizes.
pub const limited_fleet = Scene.of(
  family_prices,
  [
    ("web", "m.large", light),
    ("app", "c.large", light),
    ("db", "m.medium", light),
    ("log", "c.medium", light),
  ],
  rules: "server,same\n*,family\ndb,size\nlog,memory_gib\n",
)

// These take several reads, and only the last row shows how much memory the server needs.
pub fn long_samples(days: Size, last_memory: Int) -> Text {
  header
    + List.filled_by(days - 1, day => "{day * 86_400},idle,1,1,1\n").join("")
    + "{days * 86_400},idle,1,{last_memory},1\n"
}

pub fn cut_off(name: Str, line: Int) -> CommandResult {
  refusal("{name}: line {line}: it has no line ending, and may have been cut off")
}

// What a row says of one resource. A busy load is tight on all of `three_sizes` but the largest.
pub type Cell = blank | nan | idle | busy

pub table cell_text(cell: Cell) -> Str {
  :blank => ""
  :nan   => "NaN"
  :idle  => "1"
  :busy  => "4"
}

// A plain model of a whole run, from the text of the files to the words of the summary. It shares
// no code with the tool. Its lists of three are in the order of `resources`.
const resources: List<Text> = ["cpu", "memory", "disk"]

type Offer { name: Text, room: List<Int>, cents: Int, family: Int }
type Usage { name: Text, current: Size, loads: List<List<Int>> }  // a load for each monitored day
type Percents { headroom: Int, tolerance: Int }

// A row of rules. Its patterns have a star only at the end, and a blank cell is empty or none.
type Ruling { server: Text, sizes: List<Text>, same: List<Text>, headroom: Int?, tolerance: Int? }

fn is_match(pattern: Str, name: Str) -> Bool {
  if pattern.strip_suffix("*") is some(start) { name.starts_with(start) } else { name == pattern }
}

fn Usage.percents(self, rulings: [Ruling], options: Percents) -> Percents {
  own = rulings.filter(row => is_match(row.server, @name))
  Percents {
    headroom: own.filter_map(row => row.headroom).last() else options.headroom,
    tolerance: own.filter_map(row => row.tolerance).last() else options.tolerance,
  }
}

fn Usage.allows(self, offer: Offer, offers: [Offer], rulings: [Ruling]) -> Bool {
  own = rulings.filter(row => is_match(row.server, @name))
  sizes = own.last_where(row => not row.sizes.is_empty())?.sizes else ["*"]
  same = own.last_where(row => not row.same.is_empty())?.same else ["-"]
  sizes.any(pattern => is_match(pattern, offer.name))
    and (not same.has("family") or offer.family == offers[@current].family)
    and (not same.has("monthly_price") or offer.cents == offers[@current].cents)
}

fn dollars(cents: Int) -> Text {
  "{if cents < 0 { "-" } else { "" }}{cents.abs() / 100}.{(cents.abs() % 100).zero_pad(2)}"
}

fn Usage.lacks(self, offer: Offer, percents: Percents) -> List<Text> {
  var lacking = List<Text>()
  for at, loads in @loads {
    tight = loads.count(load => load * (100 + percents.headroom) > offer.room[at] * 100)
    tolerance = if resources[at] == "memory" { 0 } else { percents.tolerance }
    if tight * 100 > loads.size * tolerance { lacking.push(resources[at]) }
  }

  lacking
}

fn Usage.overloads(self, offer: Offer) -> Int {
  [0, 1, 2].sum(at => @loads[at].count(load => load > offer.room[at]))
}

// Returns the server's size afterward, and the columns from ADVICE on.
fn Usage.plain_advice(
  self,
  offers: [Offer],
  percents: Percents,
  rulings: [Ruling],
  least_cents: Int,
) -> (Size, Text) {
  thinnest = @loads.find_min_by(loads => loads.size) else panic("there are three")
  days = @loads[thinnest].size
  if days < 2 {
    return (@current, "unchanged - - too little history: {days}.0 days of {resources[thinnest]}")
  }

  allowed = offers.filter(offer => @allows(offer, offers, rulings))
  if allowed.is_empty() { return (@current, "unchanged - - no size is allowed") }

  best = List
    .filled_by(offers.size, at => at)
    .filter(at => allowed.has(offers[at]) and @lacks(offers[at], percents).is_empty())
    .min_by(at => (offers[at].cents, at != @current))
  cheaper = offers.filter(offer => best is not some(at) or offer.cents < offers[at].cents)
  why = match cheaper.filter(offer => allowed.has(offer)).min_by(offer => -offer.cents) {
    some(next) => "{next.name} lacks {@lacks(next, percents).join(", ")}"
    none if cheaper.is_empty() => "no size is cheaper"
    none => "no cheaper size is allowed"
  }

  kind: Str = if allowed == offers { "size" } else { "allowed size" }
  chosen = best else return (@current, "unchanged - - no {kind} fits: {why}")
  now = offers[@current]
  saving = now.cents - offers[chosen].cents
  may_stay = allowed.has(now) and @lacks(now, percents).is_empty()
  if may_stay and chosen != @current and saving < least_cents {
    pennies = "{offers[chosen].name} saves only {dollars(saving)}"
    return (@current, "{now.name} 0.00 {@overloads(now)} {pennies}")
  }

  (chosen, "{offers[chosen].name} {dollars(saving)} {@overloads(offers[chosen])} {why}")
}

fn plain_summary(
  fleet: [Usage],
  offers: [Offer],
  options: Percents,
  rulings: [Ruling]?,
  least_cents: Int,
) -> List<Text> {
  var lines: List<Text> = ["SERVER CURRENT ADVICE SAVING OVERLOADS WHY"], now = 0, advised = 0
  var unlimited = 0
  for usage in fleet {
    percents = usage.percents(rulings else [], options)
    (after, columns) = usage.plain_advice(offers, percents, rulings else [], least_cents)
    lines.push("{usage.name} {offers[usage.current].name} {columns}")
    now += offers[usage.current].cents
    advised += offers[after].cents
    unlimited += offers[usage.plain_advice(offers, percents, [], least_cents).0].cents
  }

  costs = "{dollars(now)} now, {dollars(advised)} as advised. Saving: {dollars(now - advised)}."
  lines.append(["", "Monthly cost: {costs}"])
  if rulings is not none { lines.push("With every size allowed: {dollars(unlimited)}.") }
  lines
}

fn any_pattern(edit rng: random.Rng, letter: Str, longest: Int) -> Text {
  length = rng.between(0, longest)
  letter.repeat(length) + if length == 0 or rng.below(2) == 0 { "*" } else { "" }
}

fn any_ruling(edit rng: random.Rng, fleet_size: Int, sizes: Int) -> Ruling {
  choices: List<List<Text>> = [[], [], ["-"], ["family"], ["monthly_price", "family"]]
  Ruling {
    server: any_pattern(edit rng, "s", fleet_size + 1),
    sizes: List.filled_by(rng.below(3), _ => any_pattern(edit rng, "m", sizes)),
    same: choices[rng.below(choices.size)],
    headroom: if rng.below(2) == 0 { rng.below(4) * 25 } else { none },
    tolerance: if rng.below(2) == 0 { rng.below(5) * 25 } else { none },
  }
}

fn Offer.line(self) -> Text {
  "{@name},{@room[0]},{@room[1]},{@room[2]},{dollars(@cents)},{@family}\n"
}

fn Ruling.line(self) -> Text {
  numbers = [@headroom, @tolerance].map(cell => cell.map(number => "{number}") else "")
  "{@server},{@sizes.join("|")},{@same.join(" | ")},{numbers.join(",")}\n"
}

// Adds a row for each of some days, with gaps.
fn any_usage(edit rng: random.Rng, name: Str, sizes: Int, edit rows: List<Text>) -> Usage {
  var usage = Usage { name, current: rng.below(sizes), loads: [[], [], []] }
  top = rng.between(1, 10)
  for day in 0..rng.below(9) {
    var row = "{day * 86_400},{name}"
    for edit loads in usage.loads {
      row.add(",")
      if rng.below(5) == 0 { continue }
      load = rng.below(top)
      loads.push(load)
      row.add("{load}")
    }

    rows.push("{row}\n")
  }

  usage
}

test "the summary without rules matches a plain model" (seed: u32, feed: Feed) with scenarios {
  set_time_limit(120s)
  expect_plain_summary(seed, feed, has_rules: false)
}

test "the summary with rules matches a plain model" (seed: u32, feed: Feed) with scenarios {
  set_time_limit(120s)
  expect_plain_summary(seed, feed, has_rules: true)
}

// The sizes' prices are multiples of 12.05, so a saving is often exactly enough, or a cent short.
test "the summary with --min-saving matches a plain model" (seed: u32, feed: Feed, has_rules: Bool)
    with scenarios {
  set_time_limit(120s)
  expect_plain_summary(seed, feed, has_rules, least_cents: each(1205, 1206, 3616))
}

fn expect_plain_summary(seed: u32, feed: Feed, has_rules: Bool, least_cents: Int? = none) {
  // Each name starts with the next one, so only an exact match finds the right size or server.
  var rng = random.new(seed), rows = List<Text>()
  sizes = rng.between(1, 5)
  offers = List.filled_by(sizes, at => Offer {
    name: "m".repeat(sizes - at),
    room: List.filled_by(3, _ => rng.between(1, 12)),
    cents: rng.below(4) * 1205,
    family: rng.below(2),
  })

  count = rng.below(5)
  fleet = List.filled_by(count, at => any_usage(edit rng, "s".repeat(count - at), sizes, edit rows))
  percents = Percents { headroom: rng.below(4) * 25, tolerance: rng.below(5) * 25 }
  rows.push("0,stray,99,99,99\n")
  if feed is not :ordered_file { rng.shuffle(edit rows) }

  rulings = List.filled_by(
    if has_rules { rng.below(7) } else { 0 },
    _ => any_ruling(edit rng, count, sizes),
  )
  var warnings = ""
  for at, row in rulings {
    if fleet.any(usage => is_match(row.server, usage.name)) { continue }
    warnings.add(
      "size-advisor: rules: {row.server} matches no server in servers, on line {at + 2}\n"
    )
  }

  scene = Scene {
    prices: "{price_header},family\n" + offers.map(offer => offer.line()).join(""),
    servers: "server,size\n" + fleet.map(it => "{it.name},{offers[it.current].name}\n").join(""),
    samples: header + rows.join(""),
    rules: "server,sizes,same,headroom,tolerance\n" + rulings.map(row => row.line()).join(""),
  }

  scene.play(() => {
    var options = "{lists} --interval 24h --min-days 2"
    options.add(" --headroom {percents.headroom} --tolerance {percents.tolerance}")
    if has_rules { options.add(" --rules rules") }
    if least_cents is some(cents) { options.add(" --min-saving {dollars(cents)}") }
    file: Str = if feed is :pipe { "-" } else { "samples" }
    result = run_command("{options} {file}", input: scene.samples)
    expect result.stdout.lines().map(line => line.words().list().join(" ")) == plain_summary(
      fleet,
      offers,
      percents,
      if has_rules { rulings[..] } else { none },
      least_cents else 0,
    )
    expect (result.exit_code, result.stderr)
      == (0, "{warnings}size-advisor: stray isn't in servers, so its samples weren't used\n")
  })
}
