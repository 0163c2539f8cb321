// The options that are refused or repeated, and the exit codes.
import server/scenarios { CommandResult, run_command, start_command, write_file }
import ../main {
  idle_fleet, limited_fleet, lists, mixed_fleet, mixed_samples, price_header, refusal,
}

test "--prices and --servers are both needed" with scenarios {
  mixed_fleet.play(() => {
    expect run_command("--servers servers samples") == refusal("--prices is needed (see --help)")
    expect run_command("--prices prices samples") == refusal("--servers is needed (see --help)")
  })
}

test "an option that's out of range is refused" with scenarios {
  option = each("--headroom=-1", "--tolerance 101", "--min-days 0", "--interval 0s")
  mixed_fleet.play(() => {
    result = run_command("{lists} {option} samples")
    expect (result.exit_code, result.stdout) == (2, "")
    expect result.stderr.contains("has to be")
  })
}

fn given_twice(option: Str) -> CommandResult {
  refusal("{option}: can only be given once (see --help)")
}

test "a second file of rules or prices doesn't replace the first" with scenarios {
  idle_fleet.play(() => {
    options = "{lists} --interval 12h --min-days 1"
    write_file("pins", "server,same\ndb,size\n")
    write_file("room", "server,headroom\nweb,50\n")
    expect run_command("{options} --rules pins --rules room samples") == given_twice("--rules")

    write_file("more", "{price_header}\nlarge,8,32,400,80\n")
    expect run_command("{options} --prices=more samples") == given_twice("--prices")
  })
}

// The options come from the help, so that a new one is tried too.
test "no option that names a file may be given twice, even with the same file" with scenarios {
  limited_fleet.play(() => {
    arguments = "{lists} --rules rules --interval 12h --min-days 1 --details samples"
    options = run_command("--help").stdout.lines().filter_map(line => {
      [option, "PATH", ..] = line.words().list() else return none
      copy option
    })

    expect options.size >= 3

    (option, joint) = (each(options), each(" ", "="))
    again = "{option}{joint}{each(option.trim_prefix("--"), "missing")}"
    expect run_command(each("{again} {arguments}", "{arguments} {again}")) == given_twice(option)
  })
}

test "the last wins if an option that names no file is repeated" with scenarios {
  (first, last) = each(
    ("--headroom 20", "--headroom 150"),
    ("--tolerance 100", "--tolerance 0"),
    ("--min-days 3", "--min-days 1"),
    ("--min-saving 900", "--min-saving 0"),
    ("--interval 1h", "--interval 24h"),
  )
  mixed_fleet.play(() => {
    options = "{lists} --interval 24h --min-days 2"
    result = run_command("{options} {first} {last} --details --details samples")
    expect result == run_command("{options} {last} --details samples")
    expect result != run_command("{options} {first} --details samples")
  })
}

test "samples that are named like an option aren't a repeat of it" with scenarios {
  mixed_fleet.play(() => {
    options = "{lists} --interval 24h --min-days 2"
    write_file("--prices", mixed_samples)
    expect run_command("{options} -- --prices") == run_command("{options} samples")
  })
}

test "a reader that goes away ends the tool with 141" with scenarios {
  mixed_fleet.play(() => {
    process = start_command("{lists} --interval 24h --min-days 2 samples")
    process.close_output()
    expect process.wait_for_exit(1m) == 141
  })
}
