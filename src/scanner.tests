import random
import ./catalog { Server }
import ./rows { Problem }

const header = "time,server,cpu_cores,memory_gib,disk_mb_s"
const long_name = "a-name-that-is-too-long-for-one-vector"
const odd_names: List<Text> = ["web", "web1", "web10", "web 1", "db", "caché", "a,b", long_name]
const all_names = odd_names + List.filled_by(40, n => "node{n}")

fn listed() -> Roster {
  Roster.of(all_names.map(name => Server { name, current: 0 }))
}

type Found {
  rows: List<(Int, Sample)> = [],
  unlisted: List<Text> = [],
  lines: Int = 0,
  problem: rows.Problem? = none,
}

fn read_plainly(text: [u8], layout: Layout) -> Found {
  var found = Found {}
  for line in text.split_inclusive('\n') {
    found.lines += 1
    cells = line.strip_suffix("\n") else return Found { lines: found.lines, problem: :no_ending }
    if cells.is_empty() or cells == "\r" { continue }

    row = layout.read_row(cells.strip_suffix("\r") else cells) catch problem {
      return Found { lines: found.lines, problem }
    }

    match all_names.find(row.server) {
      some(position) => found.rows.push((position, row.sample))
      none => found.unlisted.push_unique(row.server)
    }
  }

  found
}

// The margin holds what looks like more lines, as it does when a buffer is used again.
const filler_lines = "1,db,1,1,1\n".repeat(margin / 10)

fn padded(text: [u8]) -> List<u8> { concat([text, filler_lines[..margin]]) }

fn scan(text: [u8], layout: Layout) -> Found {
  roster = listed()
  var scanner = Scanner.new(roster), found = List<(Int, Sample)>()
  scanner.each_batch(padded(text), text.size, layout, roster, batch => {
    batch.each_row((server, at, values) => found.push((server, Sample.of(at, values))))
  }) catch problem {
    return Found { lines: scanner.lines, problem }
  }

  Found { rows: found, unlisted: scanner.unlisted.keys(), lines: scanner.lines }
}

fn expect_plain_answer(text: [u8], layout: Layout) {
  expect scan(text, layout) == read_plainly(text, layout)
}

fn is_read_quickly(line: Str) -> Bool {
  (layout, roster, text) = (Layout.of_header(header), listed(), "{line}\n".repeat(3))
  expect_plain_answer(text, layout)
  var scanner = Scanner.new(roster)
  scanner.read_window(padded(text)[..margin], min(text.size, window_bytes), layout, roster)
  scanner.batch.size > 0 and every at in 0..scanner.batch.size { not scanner.is_refused(at) }
}

test "ordinary lines are read quickly" {
  line = each(
    "60,web,1.5,2,0",
    "60,{long_name},9999.999,10000.5,NaN",
    "2026-03-01 00:00:00+01:00, web 1 ,0.123456,,1000000\r",
    `"2026-03-01T00:00:00Z","web","4.0000001","","7."`,
  )
  expect is_read_quickly(line)
}

test "agrees with the plain reader after any small change to a line" {
  layout = Layout.of_header("cpu_cores,time,note,memory_gib,server,disk_mb_s")
  line = each(`999999.9990,60,x,"2.5","web",10`, "9999.999,60,,2.5,web,0.25").bytes
  byte = each(`"`, ",", " ", ".", "0", "9", "e", "-", "\r", "\n", "\t", "\u{feff}", "é", "")
  for at in 0..=line.size {
    for end in at..=min(at + 3, line.size) {
      // The line before sets the time and the server that are expected.
      text = concat([line, "\n", line, "\n", line[..at], byte, line[end..], "\n", line, "\n"])
      expect_plain_answer(text, layout)
    }
  }
}

test "agrees with the plain reader after a small change to one line of a group" {
  // The servers come as listed, and the third group has the change.
  lines = List
    .filled_by(56, at => "60,{all_names[at % all_names.size]},1.5,20.25,1000.125\n")
    .map(line => line.replace("a,b", `"a,b"`))
  changed = each(32, 41, 47)
  (before, line, after) = (lines[..changed].join(""), lines[changed], lines[changed + 1..].join(""))
  byte = each(",", "0", "\n", "\u{0}", "")
  for at in 0..line.size {
    expect_plain_answer(
      concat([before, line[..at], byte, line[at + 1..], after]),
      Layout.of_header(header),
    )
  }
}

test "a listed name is only matched as the plain reader would" {
  name = each("a,b", " a", `"a"`, long_name)
  servers =
    List.filled_by(33, at => Server { name: if at == 20 { name } else { "n{at}" }, current: 0 })
  (roster, layout) = (Roster.of(servers), Layout.of_header(header))
  text = servers.map(server => "60,{server.name},1,1,1\n").join("")
  var scanner = Scanner.new(roster), seen = List<Int>()
  scanner.each_batch(padded(text), text.size, layout, roster, batch => {
    batch.each_row((server, _, _) => seen.push(server))
  }) catch _ {}

  expect seen.has(20) == (name == long_name)
}

test "agrees with the plain reader on any byte in a load" {
  layout = Layout.of_header(header)
  cell = each("1.5", "1234.567").bytes
  for at in 0..cell.size {
    for byte in 0..256 {
      expect_plain_answer(
        concat(["60,web,", cell[..at], [u8(byte)], cell[at + 1..], ",,\n"]),
        layout,
      )
    }
  }
}

test "agrees with the plain reader on any number" (whole: u32, fraction: List<u8>) {
  digits = fraction.map(byte => "{byte % 10}").join("")
  line = "60,web,{whole}.{digits},{whole},"
  expect is_read_quickly(line) or whole >= 1_000_000 or line.size >= window_bytes
}

fn any_cell(title: Str, edit rng: random.Rng) -> Text {
  choices: List<Text> = match title {
    "time" => ["6", "60", "600", "2026-03-01T14:05:00Z", "2026-03-01T14:05:00.000000001+01:00"]
    "server" => odd_names.map(name => if name == "a,b" { `"a,b"` } else { name }) + ["we", "x", "é"]
    "note" => ["", "x", "y".repeat(70), `"a, b"`]
    else => {
      whole = rng.below(10.pow(rng.between(1, 5)))
      places = rng.between(1, 4)
      ["", "nan", "1e-2", "{whole}", "{whole}.{rng.below(10.pow(places)).zero_pad(places)}"]
    }
  }

  // The last choice for a load is the usual one.
  cell = choices[min(rng.below(choices.size * 3 / 2), choices.size - 1)]
  if rng.below(20) == 0 and not cell.has('"') { "\"{cell}\"" } else { cell }
}

test "agrees with the plain reader on generated files" (seed: u32, lines: u8) {
  var rng = random.new(seed), titles = "{header},note".split(',').list(), text = ""
  rng.shuffle(edit titles)
  for _ in 0..lines {
    text.add(titles.map(title => any_cell(title, edit rng)).join(","))
    text.add(rng.choice(["\n", "\n", "\r\n", "\n\n"]) else panic("there are choices"))
  }

  expect_plain_answer(text, Layout.of_header(titles.join(",")))
}

test "no line is lost between windows, however short or long" {
  layout = Layout.of_header("{header},note")
  filler = each(
    "\n".repeat(2 * max_lines + 1),
    "1,db,,,,\n".repeat(max_lines + 20),
    "1,db,1,2,3,{"x".repeat(200)}\n".repeat(100),
    "1,db,1,2,3,{"x".repeat(window_bytes)}\n",
  )
  expect_plain_answer(
    "{filler}2,web,1,2,3,{each("", "\n", "\r", "\r\n", "\nbad", "\nbad\n")}",
    layout,
  )
}
