const header = "time,server,cpu_cores,memory_gib,disk_mb_s"

fn read(line: [u8]) -> Row { Layout.of_header(header).read_row(line) }

const web = Row {
  server: "web",
  sample: Sample { at: Moment.from_seconds(60), cpu: 1_500, memory: 2_000, disk: 0 },
}

test "a row may be written in several ways" {
  line = each(
    "60,web,1.5,2,0",
    "1970-01-01T00:01:00Z,web,1.5,2,0",
    "1970-01-01 01:01:00+01:00,web,15e-1,2.0,0",
    `"60","web","1.5", 2 ,0`,
  )
  expect read(line) == web
}

test "columns are found by name, and others are ignored" {
  layout = Layout.of_header(`disk_mb_s,note, server,memory_gib,"cpu_cores",time`)
  expect layout.read_row(`0,"a, b",web,2,1.5,60`) == web
  expect Layout.of_header("time,server") fails Problem.missing_column("cpu_cores")
  expect Layout.of_header("{header},time") fails Problem.repeated_column("time")
}

test "a blank or NaN is a gap, and not a zero" {
  expect read("60,web,,NaN, ").sample
    == Sample { ..web.sample, cpu: none, memory: none, disk: none }
}

test "a row that can't be read is refused" {
  expect read("60,web,1,2") fails Problem.bad_csv(:wrong_cell_count)
  expect read("60,web,1,5,2,0") fails Problem.bad_csv(:wrong_cell_count)
  expect read(`60,"web,1,2,0`) fails Problem.bad_csv(:unclosed_quote)
  expect read("60,web,1,2,0\r60,web,1,99,0") fails Problem.bad_csv(:bare_cr)
  expect read("1772323200000,web,1,2,0") fails Problem.bad_time
  expect read("2026-02-30T00:00:00Z,web,1,2,0") fails Problem.bad_time
  expect read("60,,1,2,0") fails Problem.no_server
  expect read("60,web,1,-1,0") fails Problem.bad_load(:memory)
  expect read([0xff]) fails Problem.not_utf8
}

// Returns whether the quick reader took the line, which it may only do with the plain one's answer.
fn is_read_quickly(layout: Layout, line: [u8]) -> Bool {
  text = concat(["before\n", line, "\n60,after,1,1,1\n"])
  quick = layout.read_quickly(text, 7) else return false
  expect quick.end == 7 + text[7..].find_or_end('\n') + 1
  taken = text[7..quick.end - 1]
  plain = layout.read_row(taken.strip_suffix("\r") else taken)
  expect (quick.server, quick.sample) == (plain.server.bytes, plain.sample)
  true
}

test "ordinary lines are read quickly" {
  line = each(
    "60,web,1.5,2,0",
    "2026-03-01 00:00:00+01:00, web 1 ,0.123456,,1000000\r",
    `"2026-03-01T00:00:00Z","web","4.0000001","","7."`,
  )
  expect is_read_quickly(Layout.of_header(header), line)
}

test "the quick reader agrees with the plain one after any small change to a line" {
  layout = Layout.of_header("cpu_cores,time,note,memory_gib,server,disk_mb_s")
  line = `999999.9990,60,x,"2.5","web",10`.bytes
  byte = each(`"`, ",", " ", ".", "0", "9", "e", "-", "\r", "\n", "\t", "\u{feff}", "é", "")
  for at in 0..=line.size {
    for end in at..=min(at + 3, line.size) {
      _ = is_read_quickly(layout, concat([line[..at], byte, line[end..]]))
    }
  }
}

test "the quick reader agrees with the plain one on any number" (whole: u32, fraction: List<u8>) {
  digits = fraction.map(byte => "{byte % 10}").join("")
  is_read = is_read_quickly(Layout.of_header(header), "60,web,{whole}.{digits},{whole},")
  expect is_read or whole >= 1_000_000
}
