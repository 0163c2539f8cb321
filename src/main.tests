// What the tests in end_to_end/ share. They run the real main on a simulated machine.
import server/scenarios { CommandResult, run_command }

pub const lists = "--prices prices --servers servers"

pub const header = "time,server,cpu_cores,memory_gib,disk_mb_s\n"

pub const price_header = "size,cpu_cores,memory_gib,disk_mb_s,monthly_price"

// The files that a test starts with. Each one is named after its field.
pub data Scene { prices: Text, servers: Text, samples: Text = header, rules: Text? = none }

pub fn Scene.play(self, steps: fn()) {
  var files: List<(Str, [u8])> = [
    ("prices", @prices.bytes),
    ("servers", @servers.bytes),
    ("samples", @samples.bytes),
  ]
  if @rules is some(rules) { files.push(("rules", rules.bytes)) }
  scenarios.run(main, autostart: false, files: files, steps)
}

// Each server has its name, its size, and its loads on one day, which are spread evenly over it.
pub fn Scene.of(prices: Str, fleet: [(Str, Str, [Str])], take rules: Text? = none) -> Scene {
  var servers = "server,size\n", rows = List<Text>()
  for (name, size, loads) in fleet {
    servers.add("{name},{size}\n")
    for at, load in loads {
      rows.push("2026-03-01T{(24 * at / loads.size).zero_pad(2)}:00:00Z,{name},{load}\n")
    }
  }

  Scene { prices, servers, samples: header + rows.sorted().join(""), rules }
}

// How the samples reach the tool.
pub type Feed = ordered_file | shuffled_file | pipe

pub fn refusal(message: Str) -> CommandResult {
  CommandResult { exit_code: 2, stderr: "size-advisor: {message}\n" }
}

pub fn unended(file: Str) -> Text {
  "size-advisor: {file}: its last line has no line ending, and may have been cut off\n"
}

pub fn stopped(server: Str, resource: Str, day: Str) -> Text {
  "size-advisor: {server} has no reading of {resource} after {day}, more than 14 days before the latest of any server\n"
}

// Runs the tool, and returns the server's row of the summary, with single spaces.
pub fn row_of(server: Str, arguments: Str, input: Str = "") -> Text {
  output = run_command(arguments, input: input).stdout
  row = output.lines().first_where(line => line.starts_with(server)) else return output
  row.words().list().join(" ")
}

const mixed_prices = """
  size,cpu_cores,memory_gib,disk_mb_s,monthly_price
  large,8,32,400,1200
  small,2,8,100,300.50
  medium,4,16,200,600

  """

const mixed_servers = """
  server,size
  idle,large
  cache,large
  batch,large
  full,small
  huge,medium
  patchy,large
  silent,large

  """

pub const mixed_samples = """
  time,server,cpu_cores,memory_gib,disk_mb_s
  2026-03-01T00:00:00Z,idle,0.1,1,1
  2026-03-02T00:00:00Z,idle,0.1,1,1
  2026-03-01T00:00:00Z,cache,0.1,13.333,1
  2026-03-02T00:00:00Z,cache,0.1,1,1
  2026-03-01T00:00:00Z,batch,2.5,1,90
  2026-03-02T00:00:00Z,batch,5.25,1,250
  2026-03-01T00:00:00Z,full,1,7.5,1
  2026-03-02T00:00:00Z,full,1,7.5,1
  2026-03-01T00:00:00Z,huge,1,30,1
  2026-03-02T00:00:00Z,huge,1,1,1
  2026-03-01T00:00:00Z,patchy,0.1,1,1
  2026-09-01T00:00:00Z,patchy,0.1,,1

  """

// With `--interval 24h --min-days 2`, each of its servers gets another kind of advice.
pub const mixed_fleet = Scene {
  prices: mixed_prices,
  servers: mixed_servers,
  samples: mixed_samples,
}

pub const mixed_summary = """
  SERVER  CURRENT  ADVICE      SAVING  OVERLOADS  WHY
  idle    large    small       899.50          0  no size is cheaper
  cache   large    medium      600.00          0  small lacks memory
  batch   large    large         0.00          0  medium lacks cpu, disk
  full    small    medium     -299.50          0  small lacks memory
  huge    medium   unchanged        -          -  no size fits: large lacks memory
  patchy  large    unchanged        -          -  too little history: 1.0 days of memory
  silent  large    unchanged        -          -  too little history: 0.0 days of cpu

  Monthly cost: 6,900.50 now, 5,700.50 as advised. Saving: 1,200.00.

  """

// `patchy` has too little history, but its reading in September is still the newest.
pub fn mixed_warnings() -> Text {
  ["idle", "cache", "batch", "full", "huge"]
    .map(name => stopped(name, "cpu", "2026-03-02"))
    .join("")
}

pub const three_sizes = "{price_header}\nsmall,2,4,100,35\nmedium,4,8,200,70\nlarge,8,16,400,140\n"

// Three servers on `large`, each with a day of load that would fit on `small`.
pub const idle_fleet = Scene {
  prices: "{price_header}\nsmall,2,4,100,20\nlarge,8,32,400,80\n",
  servers: "server,size\napp,large\ndb,large\nweb,large\n",
  samples: header + idle_day("app", 1) + idle_day("db", 1) + idle_day("web", 1),
}

// The day is in March 2026.
pub fn idle_day(server: Str, day: Int) -> Text {
  ["00", "12"].map(hour => "2026-03-{day.zero_pad(2)}T{hour}:00:00Z,{server},1,2,10\n").join("")
}

pub const family_prices = """
  size,family,cpu_cores,memory_gib,disk_mb_s,monthly_price
  c.small,c,2,4,100,30
  m.small,m,2,8,100,35
  c.medium,c,4,8,200,60
  m.medium,m,4,16,200,70
  c.large,c,8,16,400,120
  m.large,m,8,32,400,140

  """

// A day of load that fits on the smallest of `family_prices`.
pub const light: [Str] = ["1,3,50", "1,3,50"]

// The rules limit each server by other columns, so its details list other sizes.
pub const limited_fleet = Scene.of(
  family_prices,
  [
    ("web", "m.large", light),
    ("app", "c.large", light),
    ("db", "m.medium", light),
    ("log", "c.medium", light),
  ],
  rules: "server,same\n*,family\ndb,size\nlog,memory_gib\n",
)

// These take several reads, and only the last row shows how much memory the server needs.
pub fn long_samples(days: Size, last_memory: Int) -> Text {
  header
    + List.filled_by(days - 1, day => "{day * 86_400},idle,1,1,1\n").join("")
    + "{days * 86_400},idle,1,{last_memory},1\n"
}

pub fn cut_off(name: Str, line: Int) -> CommandResult {
  refusal("{name}: line {line}: it has no line ending, and may have been cut off")
}

// What a row says of one resource. A busy load is tight on all of `three_sizes` but the largest.
pub type Cell = blank | nan | idle | busy

pub table cell_text(cell: Cell) -> Str {
  :blank => ""
  :nan   => "NaN"
  :idle  => "1"
  :busy  => "4"
}
