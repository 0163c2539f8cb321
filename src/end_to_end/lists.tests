// Empty rows, quotes and missing line feeds in the price list, the servers and the rules.
import server/scenarios { CommandResult, run_command, write_file }
import ../main {
  Scene, header, idle_day, idle_fleet, limited_fleet, lists, price_header, refusal, unended,
}

const same_arch_report = """
  SERVER  CURRENT    ADVICE     SAVING  OVERLOADS  WHY
  web     x86.large  x86.small   60.00          0  no cheaper size is allowed
  app     arm.large  arm.small   45.00          0  no size is cheaper
  db      arm.large  arm.large    0.00          0  no cheaper size is allowed

  Monthly cost: 200.00 now, 95.00 as advised. Saving: 105.00.
  With every size allowed: 45.00.

  """

test "empty rows in the price list don't change which sizes are the same" with scenarios {
  scene = Scene {
    ..idle_fleet,
    prices: "{price_header},arch\n,,,,,\nx86.small,2,4,100,20,x86\nx86.large,8,32,400,80,x86\n"
      + ",,,,,\n,,,,,\narm.small,2,4,100,15,arm\narm.large,8,32,400,60,arm\n,,,,,\n",
    servers: "server,size\nweb,x86.large\n,\napp,arm.large\ndb,arm.large\n",
    rules: "server,same\n*,arch\ndb,size\n",
  }

  scene.play(() => {
    expect run_command("{lists} --interval 12h --min-days 1 --rules rules samples")
      == CommandResult { stdout: same_arch_report }
  })
}

const untidy_prices_report = """
  SERVER  CURRENT  ADVICE   SAVING  OVERLOADS  WHY
  quoted  b.large  b.small   60.00          0  no cheaper size is allowed
  blank   a.large  a.tiny    80.00          0  no size is cheaper
  cores   c.small  b.small   10.00          0  no cheaper size is allowed

  Monthly cost: 200.00 now, 50.00 as advised. Saving: 150.00.
  With every size allowed: 30.00.

  """

const untidy_prices: [Str] = [
  "\u{feff}monthly_price,note, zone ,size,note,cpu_cores,memory_gib,disk_mb_s",
  "10,x,,a.tiny,y,2.0,4,100",
  ",,,,,,,",
  `20,,"north, 1",b.small,,2,4,100`,
  "",
  "30,,north,c.small,,2,8,100",
  `"","","","","","","",""`,
  `80,," north, 1 ",b.large,,8,32,400`,
  "90,, ,a.large,,8,32,400",
]

test "same compares each size's own cells, however untidy the price list is" with scenarios {
  idle = ["1,2,10", "1,2,10"]
  scene = Scene.of(
    untidy_prices.join("\r\n") + "\r\n",
    [("quoted", "b.large", idle), ("blank", "a.large", idle), ("cores", "c.small", idle)],
    rules: "server,same\n*,zone\ncores,cpu_cores\n",
  )
  scene.play(() => {
    expect run_command("{lists} --rules rules --interval 12h --min-days 1 samples")
      == CommandResult { stdout: untidy_prices_report }
  })
}

test "a size that's listed twice is refused, despite spaces and an empty row" with scenarios {
  scene = Scene { ..idle_fleet, prices: "{idle_fleet.prices},,,,\n small ,4,8,200,40\n" }
  scene.play(() => {
    expect run_command("{lists} --interval 12h --min-days 1 samples")
      == refusal("prices: the size small is listed twice")
  })
}

type GivenFile = prices | servers | rules | samples
type EmptyRow = no_cells | bare_cells | quoted_cells

fn GivenFile.lines(self) -> List<Text> {
  text = scenarios.read_file(@name) else panic("it was written")
  text.lines().map(line => "{line}\n")
}

fn EmptyRow.text(self, titles: Str) -> Text {
  cells = titles.count(",") + 1
  match self {
    :no_cells => ""
    :bare_cells => ",".repeat(cells - 1)
    :quoted_cells => `"",`.repeat(cells - 1) + `""`
  }
}

test "no empty rows change the report" (rows: List<(GivenFile, EmptyRow, u8, Bool)>)
    with scenarios {
  set_time_limit(120s)
  limited_fleet.play(() => {
    arguments = "{lists} --rules rules --interval 12h --min-days 1 --details samples"
    without = run_command(arguments)
    expect without.exit_code == 0

    for file in GivenFile.all {
      var lines = file.lines()
      titles = copy lines[0]
      for (_, drawn, place, has_cr) in rows.filter(row => row.0 == file) {
        // The rules and the samples refuse a row of empty cells.
        row = if file is :prices | :servers { drawn } else { EmptyRow.no_cells }
        ending: Str = if has_cr { "\r\n" } else { "\n" }
        lines.insert(1 + Int(place) % lines.size, row.text(titles) + ending)
      }

      write_file(file.name, lines.join(""))
    }

    expect run_command(arguments) == without
  })
}

test "only the two lists may have a row of empty cells, with no spaces and below the header"
    with scenarios {
  limited_fleet.play(() => {
    arguments = "{lists} --rules rules --interval 12h --min-days 1 --details samples"
    file = each(GivenFile.all)
    var lines = file.lines()
    empty = EmptyRow.bare_cells.text(lines[0])
    refused: List<(Size, Text)> = [(0, empty), (1, " {empty}"), (1, "{empty},"), (1, `""`)]
    (at, row) = each(if file is :prices | :servers { refused } else { refused + [(1, empty)] })
    lines.insert(at, "{row}\n")
    write_file(file.name, lines.join(""))
    result = run_command(arguments)
    expect (result.exit_code, result.stdout) == (2, "")
    expect result.stderr.starts_with("size-advisor: {file.name}: ")
  })
}

const quoted_notes_report = """
  SERVER  CURRENT  ADVICE  SAVING  OVERLOADS  WHY
  app     large    large     0.00          0  no cheaper size is allowed
  db      large    small    60.00          0  no size is cheaper
  web     large    large     0.00          0  small lacks cpu, memory

  Monthly cost: 240.00 now, 180.00 as advised. Saving: 60.00.
  With every size allowed: 180.00.

  """

test "a note may have a quoted comma or a doubled quote" with scenarios {
  scene = Scene {
    ..idle_fleet,
    rules: "server,same,headroom,note\napp,size,,\"licensed, by the core\"\ndb,,0,\"the 19\"\" rack\"\n",
  }

  scene.play(() => {
    expect run_command(
      "{lists} --interval 12h --min-days 1 --headroom 20 --headroom 150 --rules rules samples"
    ) == CommandResult { stdout: quoted_notes_report }
  })
}

fn split_row(file: Str, line: Int) -> CommandResult {
  refusal("{file}: a quote isn't closed, and a row has to be on one line, on line {line}")
}

test "two ditto marks don't swallow a rule or a size" with scenarios {
  scene = Scene {
    ..idle_fleet,
    rules: "server,same,note\napp,size,licensed\ndb,size,\"\nweb,size,\"\n",
  }

  scene.play(() => {
    options = "{lists} --interval 12h --min-days 1"
    expect run_command("{options} --rules rules samples") == split_row("rules", 3)

    write_file(
      "prices",
      "{price_header},region\nhuge,16,64,800,160,north\nlarge,8,32,400,80,\"\nsmall,2,4,100,20,\"\n",
    )
    expect run_command("{options} samples") == split_row("prices", 3)
  })
}

test "two ditto marks don't swallow a server" with scenarios {
  scene = Scene { ..idle_fleet, servers: "server,size,note\napp,large,\"\nweb,large,\"\n" }
  scene.play(() => {
    expect run_command("{lists} --interval 12h --min-days 1 samples") == split_row("servers", 2)
  })
}

table Note      | text: Str          | is_whole: Bool {
  word          | "licensed"         | true
  comma         | `"by the core, 4"` | true
  doubled_quote | `"the 19"" rack"`  | true
  ditto         | `"`                | false
  opening       | `"licensed`        | false
  closing       | `rack is 19"`      | false
  two_lines     | "\"one\ntwo\""     | false
  two_cr_lines  | "\"one\r\ntwo\""   | false
}

test "whatever its notes are, every row of a list is read, or the run stops at the first bad one" (
  notes: List<(u8, Note)>,
) with scenarios {
  set_time_limit(120s)
  limited_fleet.play(() => {
    arguments = "{lists} --rules rules --interval 12h --min-days 1 --details samples"
    without = run_command(arguments)
    file = each(GivenFile.prices, :servers, :rules)
    lines = file.lines()

    // The lists' extra columns may have any title, so the header gets a note too.
    var own: List<Note?> = List.filled(lines.size, none)
    for (place, note) in notes.first_items(4) { own[Int(place) % lines.size] = note }
    if file is :rules { own[0] = none }

    // A blank line comes first, which counts as a line but not as a row.
    rows = List.filled_by(lines.size, at => "{lines[at].trim()},{own[at]?.text else "note"}\n")
    write_file(file.name, "\n" + rows.join(""))
    result = run_command(arguments)
    if own.find_where(note => note?.is_whole == false) is some(bad) {
      expect (result.exit_code, result.stdout) == (2, "")
      expect result.stderr.starts_with("size-advisor: {file.name}: ")
      expect result.stderr.contains("on line {bad + 2}")
    } else {
      expect result == without
    }
  })
}

const cut_price_report = """
  SERVER  CURRENT  ADVICE  SAVING  OVERLOADS  WHY
  web     small    large    19.00          0  no size is cheaper

  Monthly cost: 20.00 now, 1.00 as advised. Saving: 19.00.

  """

test "a price list that's cut off in its last price gets a warning" with scenarios {
  scene = Scene {
    prices: "{price_header}\nsmall,2,4,100,20\nlarge,8,32,400,1",
    servers: "server,size\nweb,small\n",
    samples: header + idle_day("web", 1),
  }

  scene.play(() => {
    expect run_command("{lists} --interval 12h --min-days 1 samples")
      == CommandResult { stdout: cut_price_report, stderr: unended("prices") }
  })
}

// Many of their beginnings would pass for whole files.
const untidy_lists: List<(Text, Text)> = [
  ("prices", "{price_header}\r\nlarge,8,32,400,80\n,,,,\n\nsmall,2,4,100,20.16\n"),
  ("servers", "server,size,note\napp,large,\r\ndb,large,\"old\"\nweb,large,new\n"),
  ("rules", "server,headroom\n\napp,5\r\nweb,200\n"),
]

test "a list gets a warning wherever it's cut, unless that's just after a line feed"
    with scenarios {
  set_time_limit(120s)
  (file, whole) = each(untidy_lists)
  scene = Scene { ..idle_fleet, rules: "server\n" }
  scene.play(() => {
    options = "{lists} --rules rules --interval 12h --min-days 1"
    for size in 1..=whole.size {
      text = whole[..size]
      write_file(file, text)
      result = run_command("{options} samples")
      if text.ends_with("\n") {
        expect not result.stderr.contains("cut off")
      } else if text.ends_with("\r") {
        expect result.exit_code == 2 and result.stderr.starts_with(unended(file))
      } else {
        // The warning is all that the missing line feed changes.
        write_file(file, "{text}\n")
        ended = run_command("{options} samples")
        expect result == CommandResult { ..ended, stderr: unended(file) + ended.stderr }
      }
    }
  })
}
