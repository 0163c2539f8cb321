// Reading the samples, and refusing those that are missing, bad or cut off.
import server/scenarios { CommandResult, run_command, write_file }
import ../main {
  Scene, cut_off, header, idle_day, idle_fleet, lists, mixed_fleet, mixed_samples, mixed_summary,
  mixed_warnings, refusal, row_of, three_sizes,
}

test "files of samples add up, and may overlap" with scenarios {
  mixed_fleet.play(() => {
    options = "{lists} --interval 24h --min-days 2"
    expect run_command("{options} samples - samples", input: mixed_samples).stdout == mixed_summary
    expect row_of("idle", "{options} samples -", "{header}0,idle,,9,\n")
      == "idle large medium 600.00 0 small lacks memory"
  })
}

test "one server's rows may be out of order, among others that aren't" with scenarios {
  mixed_fleet.play(() => {
    options = "{lists} --interval 24h --min-days 2"
    write_file("late", "{header}2026-03-03T00:00:00Z,idle,,1,\n2026-03-01T12:00:00Z,idle,,9,\n")
    output = run_command("{options} --details samples late").stdout
    expect output.contains("small lacks memory\ncache")
    expect output == run_command("{options} --details - late", input: mixed_samples).stdout
  })
}

const merged_report = """
  SERVER  CURRENT  ADVICE  SAVING  OVERLOADS  WHY
  web     large    small    60.00          3  no size is cheaper

  Monthly cost: 80.00 now, 20.00 as advised. Saving: 60.00.

  web
    cpu: 4 readings over 2.0 days, peak 2.5 cores
    memory: 4 readings over 2.0 days, peak 3.333 GiB
    disk: 4 readings over 2.0 days, peak 100.001 MB/s
    SIZE   PRICE  RESOURCE  CAPACITY  ENOUGH   TIGHT  OVERLOADS  EXCESS  WORST DAY
    small  20.00  cpu              2  yes     50.00%          2       1  2026-03-01 (1 over, excess 0.5)
    small  20.00  memory           4  yes      0.00%          0       0  -
    small  20.00  disk           100  yes     25.00%          1   0.001  2026-03-01 (1 over, excess 0.001)
    large  80.00  cpu              8  yes      0.00%          0       0  -
    large  80.00  memory          32  yes      0.00%          0       0  -
    large  80.00  disk           400  yes      0.00%          0       0  -

  """

test "a file and a pipe are merged, whatever their columns, order and spelling" with scenarios {
  scene = Scene {
    ..idle_fleet,
    servers: "server,size\nweb,large\n",
    samples: "{header}2026-03-02T12:00:00Z,web,1,2,10\n2026-03-01T19:00:00-05:00,web,2.5,3.333,10\n"
      + "2026-03-01T12:00:00Z,web,1,2,10\n",
  }

  scene.play(() => {
    input = "server,disk_mb_s,note,memory_gib,cpu_cores,time\r\nweb,10,,2,24991e-4,1772366400\r\n"
      + "web,100.0001,\"a, b\",2,1,1772323200\r\n"
    arguments = "{lists} --interval 12h --min-days 1 --tolerance 50 --details samples -"
    expect run_command(arguments, input: input) == CommandResult { stdout: merged_report }
  })
}

test "a server that isn't listed gets a warning" with scenarios {
  mixed_fleet.play(() => {
    expect run_command(
      "{lists} --interval 24h --min-days 2 samples -",
      input: "{header}0,Idle,1,1,1\n",
    )
      == CommandResult {
        stdout: mixed_summary,
        stderr: "size-advisor: Idle isn't in servers, so its samples weren't used\n"
          + mixed_warnings(),
      }
  })
}

test "bad input gives no advice at all" with scenarios {
  mixed_fleet.play(() => {
    options = "{lists} --interval 24h --min-days 2"
    write_file("bad", "{header}0,idle,1,lots,1\n")
    expect run_command("{options} samples bad")
      == refusal("bad: line 2: memory_gib has to be from 0 to 1,000,000, or blank for a gap")
    expect run_command("{options} samples x") == refusal("x: no such file or folder")
    expect run_command("--prices x --servers servers samples")
      == refusal("x: no such file or folder")
    write_file("servers", "name,size\n")
    expect run_command("{options} samples") == refusal(
      "servers: server: there's no column with this name (no field matches 'name'), on line 1"
    )
  })
}

const too_large = "memory_gib has to be from 0 to 1,000,000, or blank for a gap"

const bad_rows: List<(Text, Text)> = [
  ("0,idle,1,1000000.001,1", too_large),
  (`0,idle,1,"1000001",1`, too_large),
  (`0,idle,1,"1000000.001",1`, too_large),
  ("noon,idle,1,1,1", "time has to be like 2026-03-01T14:05:00Z, or whole seconds since 1970"),
  ("0, ,1,1,1", "server can't be blank"),
]

test "each kind of bad row is named, and isn't taken for a gap" with scenarios {
  (row, message) = each(bad_rows)
  mixed_fleet.play(() => {
    write_file("bad", "{mixed_samples}{row}\n")
    expect run_command("{lists} --interval 24h --min-days 2 bad")
      == refusal("bad: line 14: {message}")
  })
}

test "a bad row stops the run even if its server isn't listed" with scenarios {
  scene = Scene {
    ..idle_fleet,
    servers: "server,size\nweb,large\n",
    samples: header + idle_day("web", 1) + "2026-03-01T12:00:00Z,stray,1,lots,10\n",
  }

  scene.play(() => {
    expect run_command("{lists} --interval 12h --min-days 1 samples")
      == refusal("samples: line 4: {too_large}")
  })
}

test "an export that ends in the middle of a load is refused" with scenarios {
  scene = Scene {
    prices: three_sizes,
    servers: "server,size\nweb,large\n",
    samples: "time,server,cpu_cores,disk_mb_s,memory_gib\n"
      + "2026-03-01T00:00:00Z,web,1,10,1\n2026-03-01T12:00:00Z,web,1,10,1",
  }

  scene.play(() => {
    options = "{lists} --interval 12h --min-days 1"
    expect run_command("{options} samples") == cut_off("samples", 3)

    write_file("samples", "{header}2026-03-01T00:00:00Z,web,1,1,10\n")
    input = "{header.trim()}\r\n2026-03-01T12:00:00Z,web,1,1,10\r"
    expect run_command("{options} samples -", input: input) == cut_off("-", 2)
  })
}

// Many of its beginnings would pass for whole rows.
const untidy_export =
  "\u{feff}{header.trim()}\r\n0,idle,1,1,15.5\n\r\n\n1,\"old\",,NaN,\"1\"\r\n86400,idle,1,1,150\n"

test "an export is refused wherever it's cut, unless that's just after a line feed" with scenarios {
  set_time_limit(120s)
  mixed_fleet.play(() => {
    way = each("cut", "samples cut", "cut -", "-")
    for size in 3..=untidy_export.size {
      text = untidy_export[..size]
      write_file("cut", text)
      result = run_command(
        "{lists} --interval 24h --min-days 2 {way}",
        input: if way == "-" { text } else { header },
      )
      if text.ends_with("\n") {
        expect result.exit_code == 0
      } else {
        expect result == cut_off(if way == "-" { "-" } else { "cut" }, text.count("\n") + 1)
      }
    }
  })
}
