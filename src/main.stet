// Reads the command line and the files, and prints the advice.
import cli
import io
import system
import ./advice { MinDays, Policy, Tolerance }
import ./catalog { Money, Price, PriceList, Server }
import ./details { Sheet }
import ./fleet { Fleet, Outcome }
import ./histories { Histories }
import ./history { Interval }
import ./inputs { BadInput, refuse_changes }
import ./ladder { Headroom }
import ./list_reader { BadList }
import ./policies
import ./report
import ./rules
import ./stale
import ./warnings { Warning }

// Recommends the cheapest machine size that has enough headroom for each server's recorded load.
data Options {
  samples: SampleFiles,  // CSV with time, server, cpu_cores, memory_gib and disk_mb_s
  prices: cli.File,  // CSV with size, cpu_cores, memory_gib, disk_mb_s and monthly_price
  servers: cli.File,  // CSV with server and size
  rules: cli.File?,  // CSV with server, and any of sizes, same, headroom, tolerance and note
  headroom: Headroom = 20,  // room to leave above each load
  tolerance: Tolerance = 0.5,  // share of monitored time that processor or disk may lack that room
  min_days: MinDays = 14,  // monitored days that a server needs before it gets advice
  min_saving: Price = 0,  // the least monthly saving that's worth a move
  interval: Interval = 5m,  // the longest time that one sample stands for
  details: Bool,  // also show each smaller size's overloads, excess and worst day
}

type SampleFiles = List<cli.FileOrDash> where it.size > 0

Options is cli.Cli {
  samples as "SAMPLES",
  headroom as "--headroom PERCENT",
  tolerance as "--tolerance PERCENT",
  min_saving as "--min-saving AMOUNT"
}

type LostOutput { message: Text }

fn main() -> u8 {
  options = read_options() catch e { return cli.report(e) }
  run(options) catch failure {
    (message, exit_code) = match failure {
      BadInput(bad) => (bad.message, u8(2))
      LostOutput(lost) => (lost.message, u8(3))
    }

    say(message)
    return exit_code
  }

  0
}

// cli keeps the last value of a repeated option, which here would leave a file unread. It refuses a
// separate value that looks like an option, so each such word before `--` is one.
fn read_options() -> Options {
  options = cli.read<Options>("size-advisor")
  words = Env.args()
  end = words.find_where(word => word == "--") else words.size
  for option in file_options {
    if words[..end].count(word => word.cut('=').0 == option) > 1 {
      fail cli.invalid("size-advisor", "{option}: can only be given once")
    }
  }

  options
}

const file_options: [Literal] = ["--prices", "--servers", "--rules"]

fn run(options: Options) {
  // Nothing is printed until all the samples have been read, and their files then found unchanged.
  claim before io.with_stdout(_) {
    Histories.read returned _ and histories.keep_rows never failed
  }

  claim before io.with_stdout(_) {
    after Histories.read(used, _, _) returned _ { refuse_changes(used) returned _ }
  }

  fleet = read_fleet(options)
  files = inputs.mark_all(options.samples)
  histories = Histories.read(files, fleet.servers, fleet.methods) catch failure {
    refuse_changes(files)  // A change can make a good file look bad.
    fail failure
  }

  refuse_changes(files)
  outcomes = fleet.advise(histories)
  warn_about_samples(options, histories, outcomes)
  print_report(options, fleet, histories, outcomes)
}

fn read_fleet(options: Options) -> Fleet {
  prices = read_list(options.prices, text => catalog.read_prices(text))
  servers = read_list(options.servers, text => catalog.read_servers(text, prices.machines))
  server_policies = read_policies(options, prices, servers)
  Fleet(
    prices.machines, servers, server_policies, options.headroom, options.interval, options.details,
  )
}

// Returns each server's policy.
fn read_policies(options: Options, prices: PriceList, servers: [Server]) -> List<Policy> {
  usual = Policy {
    headroom: options.headroom,
    tolerance: options.tolerance,
    min_days: options.min_days,
    min_saving: options.min_saving,
    allowed: Frozen.of(List.filled(prices.machines.size, true)),
  }

  file = options.rules else return List.filled(servers.size, usual)
  rows = read_list(file, text => rules.read(text, prices))
  applied = policies.apply(rows, servers, prices, usual)
  for at in applied.unused {
    warn(:unused_rule(rows[at], file.text(), options.servers.text()))
  }

  applied.policies
}

fn read_list<T: Owned>(file: cli.File, read: fn(Str) -> T fails BadList) -> T {
  text = io.read_text(file.path()) catch e { fail BadInput { message: e.unquoted() } }

  // These files are often typed by hand, so unlike samples they aren't refused for this.
  if not text.is_empty() and not text.ends_with("\n") { warn(:no_line_ending(file.text())) }

  read(text) catch e { fail BadInput { message: "{file.text()}: {e.message}" } }
}

fn warn_about_samples(options: Options, histories: Histories, outcomes: [Outcome]) {
  for name in histories.unlisted { warn(:unlisted_server(name, options.servers.text())) }
  for at, found in stale.stops(outcomes) {
    if found is some(stop) { warn(:stopped_samples(outcomes[at].server.name, stop)) }
  }
}

fn print_report(options: Options, fleet: Fleet, histories: Histories, outcomes: [Outcome]) {
  proved require histories.are_true(fleet.servers.size, fleet.methods)

  has_rules = options.rules is not none
  cost_with_every_size: Money? = if has_rules {
    fleet.cost_with_every_size(histories)
  } else {
    none
  }

  io.with_stdout(print => {
    print(report.summary(fleet, outcomes, cost_with_every_size))
    if options.details {
      sheet = Sheet.of(fleet.machines, fleet.methods.usual.ladders, shows_rules: has_rules)
      sheet.print_all(outcomes, print)
    }
  }) catch e {
    fail LostOutput { message: "the output is incomplete: {e.text()}" }
  }
}

fn warn(warning: Warning) { say(warning.message()) }

// Prints a line on standard error, with any control characters escaped.
fn say(message: Str) { Log.line("size-advisor: {system.unquoted_line(message)}") }
