const header = "time,server,cpu_cores,memory_gib,disk_mb_s"

fn read(line: [u8]) -> Row { Layout.of_header(header).read_row(line) }

const web = Row {
  server: "web",
  sample: Sample { at: Moment.from_seconds(60), cpu: 1_500, memory: 2_000, disk: 0 },
}

test "a row may be written in several ways" {
  line = each(
    "60,web,1.5,2,0",
    "1970-01-01T00:01:00Z,web,1.5,2,0",
    "1970-01-01 01:01:00+01:00,web,15e-1,2.0,0",
    `"60","web","1.5", 2 ,0`,
  )
  expect read(line) == web
}

test "columns are found by name, and others are ignored" {
  layout = Layout.of_header(`disk_mb_s,note, server,memory_gib,"cpu_cores",time`)
  expect layout.read_row(`0,"a, b",web,2,1.5,60`) == web
  expect Layout.of_header("time,server") fails Problem.missing_column("cpu_cores")
  expect Layout.of_header("{header},time") fails Problem.repeated_column("time")
}

test "a blank and a NaN are told apart, and neither is a zero" {
  expect read("60,web,,NaN, ").sample
    == Sample { ..web.sample, cpu: blank, memory: nan, disk: blank }
}

test "a row that can't be read is refused" {
  expect read("60,web,1,2") fails Problem.bad_csv(:wrong_cell_count)
  expect read("60,web,1,5,2,0") fails Problem.bad_csv(:wrong_cell_count)
  expect read(`60,"web,1,2,0`) fails Problem.bad_csv(:unclosed_quote)
  expect read("60,web,1,2,0\r60,web,1,99,0") fails Problem.bad_csv(:bare_cr)
  expect read("1772323200000,web,1,2,0") fails Problem.bad_time
  expect read("2026-02-30T00:00:00Z,web,1,2,0") fails Problem.bad_time
  expect read("60,,1,2,0") fails Problem.no_server
  expect read("60,web,1,-1,0") fails Problem.bad_load(:memory)
  expect read([0xff]) fails Problem.not_utf8
}
