// The warning about a server whose samples stopped long before the newest.
import server/scenarios { CommandResult, run_command }
import ../main {
  Cell, Feed, Scene, cell_text, header, idle_day, idle_fleet, lists, stopped, three_sizes,
}

const all_shrink_report = """
  SERVER  CURRENT  ADVICE  SAVING  OVERLOADS  WHY
  app     large    small    60.00          0  no size is cheaper
  db      large    small    60.00          0  no size is cheaper
  web     large    small    60.00          0  no size is cheaper

  Monthly cost: 240.00 now, 60.00 as advised. Saving: 180.00.

  """

test "samples that stopped more than 14 days before the newest get a warning" with scenarios {
  no_memory = idle_day("app", 20).replace(",2,", ",NaN,")
  scene = Scene {
    ..idle_fleet,
    samples: header + idle_day("app", 1) + no_memory + idle_day("db", 6) + idle_day("web", 20),
  }

  scene.play(() => {
    expect run_command("{lists} --interval 12h --min-days 1 samples")
      == CommandResult { stdout: all_shrink_report, stderr: stopped("app", "memory", "2026-03-01") }
  })
}

test "the warning about stopped samples has the day in UTC, however long ago it is" with scenarios {
  (last, day) =
    each(("2026-03-01T23:30:00-01:00", "2026-03-02"), ("0000-01-01T00:00:00Z", "0000-01-01"))
  scene = Scene {
    ..idle_fleet,
    samples: "{header}{last},db,1,2,10\n9999-12-31T23:59:59Z,web,,,0\n",
  }

  scene.play(() => {
    expect run_command("{lists} --min-days 1 --interval 24h samples").stderr
      == stopped("db", "cpu", day)
  })
}

const two_weeks_report = """
  SERVER  CURRENT  ADVICE     SAVING  OVERLOADS  WHY
  web     large    small       60.00          0  no size is cheaper
  new     large    unchanged       -          -  too little history: 13.0 days of cpu

  Monthly cost: 160.00 now, 100.00 as advised. Saving: 60.00.

  """

test "14 days are enough by default, and an unlisted server's later samples don't make them old"
    with scenarios {
  var samples: Text = header
  for day in 1..=14 {
    midnight = "2026-03-{day.zero_pad(2)}T00:00:00Z"
    samples.add("{midnight},web,1,2,10\n")
    if day > 1 { samples.add("{midnight},new,1,2,10\n") }
  }

  scene = Scene {
    ..idle_fleet,
    servers: "server,size\nweb,large\nnew,large\n",
    samples: "{samples}2026-06-01T00:00:00Z,stray,99,99,999\n",
  }

  scene.play(() => {
    expect run_command("{lists} --interval 24h samples") == CommandResult {
      stdout: two_weeks_report,
      stderr: "size-advisor: stray isn't in servers, so its samples weren't used\n",
    }
  })
}

// Which of four servers a row is of, its week from the one before 1970, and its three cells. Many
// rows are exactly 14 days apart, or a microsecond more or less.
type Host = web | app | db | stray
type Week = Int where -1 <= it <= 3
type Nudge = Int where -1 <= it <= 1
type Weekly { host: Host, week: Week, micros: Nudge, cells: [Cell; 3] }

fn Weekly.at(self) -> Moment { Moment.epoch() + 168h * @week + 1us * @micros }

fn Weekly.has_load(self, column: Size) -> Bool { @cells[column] is :idle | :busy }

fn Weekly.line(self) -> Text {
  "{@at()},{@host.name},{@cells.map(cell => copy cell_text(cell)).join(",")}\n"
}

test "each server that's judged on old samples gets one warning, and no other does" (
  drawn: List<Weekly>,
  feed: Feed,
) with scenarios {
  set_time_limit(120s)
  rows = if feed is :ordered_file {
    drawn.first_items(30).sorted_by(row => row.at())
  } else {
    copy drawn.first_items(30)
  }

  text = header + rows.map(row => row.line()).join("")
  newest = rows
    .filter(row => row.host is not :stray and [0, 1, 2].any(column => row.has_load(column)))
    .map(row => row.at())
    .max()
  scene = Scene {
    prices: three_sizes,
    servers: "server,size\nweb,large\napp,large\ndb,large\n",
    samples: text,
  }

  scene.play(() => {
    file: Str = if feed is :pipe { "-" } else { "samples" }
    result = run_command("{lists} --interval 24h --min-days 1 {file}", input: text)

    var warnings = ""
    if rows.any(row => row.host is :stray) {
      warnings.add("size-advisor: stray isn't in servers, so its samples weren't used\n")
    }

    for host in [Host.web, :app, :db] {
      if result.stdout.lines()[1 + Int(host)].contains("too little history") { continue }
      lasts = [0, 1, 2].map(column => {
        own = rows.filter(row => row.host == host and row.has_load(column))
        own.map(row => row.at()).max() else panic("it has enough history")
      })

      column = lasts.find_min_by(last => last) else panic("there are three")
      if (newest else panic("it has a reading")) - lasts[column] > 336h {
        warnings.add(stopped(host.name, ["cpu", "memory", "disk"][column], "{lasts[column]}"[..10]))
      }
    }

    expect (result.exit_code, result.stderr) == (0, warnings)
  })
}
