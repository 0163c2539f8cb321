// The time that a reading stands for, and the gaps that none does.
import server/scenarios { CommandResult, run_command, write_file }
import ../main { Cell, Feed, Scene, cell_text, header, lists, row_of, three_sizes, unended }

test "frequent samples don't outvote rare ones" with scenarios {
  idle = List.filled_by(18, hour => "{(6 + hour) * 3600},web,0.5,1,10\n").join("")
  scene = Scene {
    prices: three_sizes,
    servers: "server,size\nweb,large\n",
    samples: "{header}0,web,6,1,10\n{idle}",
  }

  scene.play(() => {
    expect row_of("web", "{lists} --min-days 1 --interval 6h --tolerance 10 samples")
      == "web large large 0.00 0 medium lacks cpu"
  })
}

const marked_samples = """
  time,server,cpu_cores,memory_gib,disk_mb_s
  2026-03-01T00:00:00Z,marked,1,1,10
  2026-03-01T00:00:00Z,blank,1,1,10
  2026-03-01T06:00:00Z,marked,1,NaN,10
  2026-03-01T06:00:00Z,blank,1,,10
  2026-03-01T12:00:00Z,marked,1,1,10
  2026-03-01T12:00:00Z,blank,1,1,10
  2026-03-01T18:00:00Z,marked,1,NaN,10
  2026-03-01T18:00:00Z,blank,1,,10

  """

test "a NaN ends the reading before it, and a blank cell doesn't" with scenarios {
  scene = Scene {
    prices: three_sizes,
    servers: "server,size\nmarked,large\nblank,large\n",
    samples: marked_samples,
  }

  scene.play(() => {
    options = "{lists} --interval 12h --min-days 1"
    expect row_of("marked", "{options} samples")
      == "marked large unchanged - - too little history: 0.5 days of memory"
    expect row_of("blank", "{options} samples") == "blank large small 105.00 0 no size is cheaper"
  })
}

const filled_samples = """
  time,server,cpu_cores,memory_gib,disk_mb_s
  2026-03-01T00:00:00Z,marked,3,1,10
  2026-03-01T03:00:00Z,marked,1,1,10
  2026-03-01T04:00:00Z,marked,NaN,1,10
  2026-03-01T12:00:00Z,marked,1,1,10
  2026-03-02T00:00:00Z,marked,1,1,10
  2026-03-01T00:00:00Z,filled,3,1,10
  2026-03-01T03:00:00Z,filled,1,1,10
  2026-03-01T04:00:00Z,filled,NaN,1,10
  2026-03-01T12:00:00Z,filled,1,1,10
  2026-03-02T00:00:00Z,filled,1,1,10

  """

test "a marked gap isn't idle time, but a load in any file wins over its NaN" with scenarios {
  scene = Scene {
    prices: three_sizes,
    servers: "server,size\nmarked,large\nfilled,large\n",
    samples: filled_samples,
  }

  scene.play(() => {
    write_file("more", "{header}2026-03-01T04:00:00Z,filled,1,NaN,\n")
    arguments =
      "{lists} --interval 12h --min-days 1 --tolerance 10 {each("samples more", "more samples")}"
    expect row_of("marked", arguments) == "marked large medium 70.00 0 small lacks cpu"
    expect row_of("filled", arguments) == "filled large small 105.00 1 no size is cheaper"
  })
}

const unmonitored_report = """
  SERVER  CURRENT  ADVICE     SAVING  OVERLOADS  WHY
  web     small    unchanged       -          -  too little history: 0.0 days of disk

  Monthly cost: 35.00 now, 35.00 as advised. Saving: 0.00.

  web
    cpu: 2 readings over 0.7 days, peak 3 cores
    memory: 2 readings over 0.7 days, peak 4 GiB
    disk: 0 readings
    SIZE   PRICE  RESOURCE  CAPACITY  ENOUGH    TIGHT  OVERLOADS  EXCESS  WORST DAY
    small  35.00  cpu              2  ?        66.67%          1       1  2026-03-01 (1 over, excess 1)
    small  35.00  memory           4  ?       100.00%          0       0  -
    small  35.00  disk           100  ?             -          0       0  -

  """

test "a NaN is no reading, and a resource with none has no tight share" with scenarios {
  scene = Scene { prices: three_sizes, servers: "server,size\nweb,small" }
  scene.play(() => {
    input = "{header}2026-03-01T00:00:00Z,web,1,4,NaN\n2026-03-01T06:00:00Z,web,3,4,\n"
    expect run_command("{lists} --interval 12h --min-days 1 --details -", input: input)
      == CommandResult { stdout: unmonitored_report, stderr: unended("servers") }
  })
}

type Hour = Int where 0 <= it < 60
type IntervalHours = Int where 1 <= it <= 24

// Looks back from an hour for the reading that stands for it. It's none in a gap.
fn standing_at(hour: Int, rows: [(Hour, Cell)], interval: Int) -> Cell? {
  for earlier in reverse hour - interval + 1..hour + 1 {
    cells = rows.filter(row => row.0 == earlier).map(row => row.1)
    if cells.has(:busy) { return :busy }
    if cells.has(:idle) { return :idle }
    if cells.has(:nan) { return none }
  }

  none
}

test "only an hour that a reading stands for is history, or idle" (
  drawn: List<(Hour, Cell)>,
  interval: IntervalHours,
  feed: Feed,
) with scenarios {
  set_time_limit(120s)
  rows = if feed is :ordered_file {
    drawn.first_items(60).sorted_by(row => row.0)
  } else {
    copy drawn.first_items(60)
  }

  hours = List.filled_by(84, hour => standing_at(hour, rows, interval)).filter_map(cell => cell)
  text = header + rows.map(((hour, cell)) => "{hour * 3600},web,{cell_text(cell)},1,1\n").join("")
  scene = Scene { prices: three_sizes, servers: "server,size\nweb,large\n", samples: text }
  scene.play(() => {
    file: Str = if feed is :pipe { "-" } else { "samples" }
    output = run_command("{lists} --interval {interval}h --details {file}", input: text).stdout
    usage = output.lines().first_where(line => line.starts_with("  cpu:")) else ""
    small = output.lines().first_where(line => line.starts_with("  small")) else ""
    if hours.is_empty() {
      expect usage == "  cpu: 0 readings" and small.words().get(5) == "-"
    } else {
      tenths = hours.size * 10 / 24
      share = (hours.count(cell => cell is :busy) * 10_000).ceil_div(hours.size)
      expect usage.contains(" over {tenths / 10}.{tenths % 10} days")
      expect small.words().get(5) == "{share / 100}.{(share % 100).zero_pad(2)}%"
    }
  })
}
