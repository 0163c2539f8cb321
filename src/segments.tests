import random
import system { FakeDisk }
import ./amounts { Amount, Value, blank, nan }
import ./catalog { Server }
import ./history { History }
import ./plain
import ./ladder
import ./recorder { Method, method_for }

with Fs, Disk, FileInfo, FileControl = FakeDisk.new()

const header = "time,server,cpu_cores,memory_gib,disk_mb_s\n"
const listed: List<Text> = ["web", "db", "cache"]
const capacities: List<Amount> = [2000, 5000, 8000]

fn tally_texts(
  texts: [Text],
  segments: Int,
  method: Method,
  piece_bytes: Int = 50,
  servers: [Text] = listed,
  headrooms: [(Size, ladder.Headroom)] = [],
) -> Tallied? {
  paths: List<Path> = List.filled_by(texts.size, at => "./{at}.csv")
  for at, text in texts { io.save(paths[at], text) }
  roster = Roster.of(servers.map(name => Server { name, current: 0 }))
  var methods = Methods(method)
  for (server, headroom) in headrooms { methods.set_headroom(server, headroom) }
  tally(paths, roster, methods, CutLimits {
    most_segments: segments,
    least_segment_bytes: 1,
    piece_bytes,
  })
}

fn histories(tallied: Tallied?, method: Method) -> List<History?> {
  List.filled_by(listed.size, at => recorder.join((try tallied).segments, at, method))
}

fn count_readings(texts: [Text], segments: Int) -> List<Int?> {
  method = method_for(capacities, interval: 2h)
  histories(tally_texts(texts, segments, method), method).map(history => history?.cpu.readings)
}

// With few different loads, days often tie.
fn any_load(edit rng: random.Rng) -> i32 {
  i32(if rng.below(5) == 0 { rng.between(blank, nan) } else { rng.below(4) * 3000 })
}

fn cell_of(load: Value) -> Text {
  if load == blank { "" } else if load == nan { "NaN" } else { "{load / 1000}" }
}

test "segments match plain loops wherever the files are cut" (
  seed: u32,
  steps: u8,
  has_details: Bool,
) {
  var rng = random.new(seed), texts: List<Text> = [header], seconds = 0
  var samples = List.filled(listed.size, List<Sample>())
  for _ in 0..steps {
    seconds += 3600 * if rng.below(2) == 0 { 1 } else { rng.between(1, 9) }
    if rng.below(30) == 0 { texts.push(header) }
    for server, name in listed {
      if rng.below(5) == 0 { continue }
      loads = [any_load(edit rng), any_load(edit rng), any_load(edit rng)]
      cells = loads.map(load => cell_of(load))

      // Now and then a server's clock is ahead, so a recorder has to take over from the grid.
      at = seconds + if rng.below(40) == 0 { 7 } else { 0 }
      texts[texts.size - 1].add("{at},{name},{cells.join(",")}\n")
      samples[server].push(Sample.of(Moment.from_seconds(at), [loads[0], loads[1], loads[2]]))
    }
  }

  method = method_for(capacities, interval: 2h, has_details: has_details)
  tallied = tally_texts(texts, rng.between(1, 9), method, rng.between(1, 900))
  expect histories(tallied, method) == samples.map(rows => some(plain.history_of(rows, method)))
}

// More than 16 servers fill whole vectors, and more than 20 limits among a run's readings have its
// columns sorted. The cuts fall inside days. From the instant `drift` on, one server's
// clock is ahead, so a recorder takes over.
fn expect_plain_fleet(
  seed: Int,
  servers: Size,
  instants: Size,
  step: Duration,
  segments: Int,
  drift: Int,
) {
  var rng = random.new(seed), text: Text = header, at = Moment.epoch() + 24h - step * 9
  var samples = List.filled(servers, List<Sample>())
  fleet: List<Text> = List.filled_by(servers, server => "s{server}")
  for instant in 0..instants {
    at += step
    for server, name in fleet {
      if rng.below(40) == 0 { continue }
      var loads: [Value; 3] = [blank; 3]
      for edit load in loads {
        load = i32(if rng.below(15) > 0 { rng.below(99) * 1000 } else { rng.between(blank, nan) })
      }

      cells = loads.map(load => cell_of(load))
      sample = Sample.of(at + if server == 1 and instant >= drift { 7s } else { 0s }, loads)
      text.add("{sample.at.seconds()},{name},{cells.join(",")}\n")
      samples[server].push(sample)
    }
  }

  many: List<Amount> = List.filled_by(35, n => i32(n * 3000 + 1000))
  headrooms: List<(Size, ladder.Headroom)> = [(1, 0), (2, 75), (servers - 1, 300)]
  for has_details in [false, true] {
    method = method_for(many, has_details: has_details)
    tallied = tally_texts([text], segments, method, 4096, fleet, headrooms)
      else panic("the rows are in order")
    expect instants == 0 or tallied.segments.size >= segments
    for server, rows in samples {
      headroom = headrooms.first_where(pair => pair.0 == server)?.1 else 20
      own = method_for(many, headroom, has_details: has_details)
      expect recorder.join(tallied.segments, server, own) == plain.history_of(rows, own)
    }
  }
}

type FleetSize = Int where 15 <= it <= 35
type Instants = Int where 0 <= it <= 40
type Segments = Int where 1 <= it <= 5

test "segments match plain loops on a wide fleet and a long price list" (
  seed: u32,
  servers: FleetSize,
  instants: Instants,
  segments: Segments,
  is_sparse: Bool,
  drift: Instants?,
) {
  set_time_limit(120s)
  expect_plain_fleet(
    seed,
    servers,
    instants,
    if is_sparse { 3h } else { 1m },
    segments,
    drift else instants,
  )
}

test "segments match plain loops when a wide fleet's day takes several runs" {
  set_time_limit(120s)
  expect_plain_fleet(1, 17, 620, 1m, each(1, 2), drift: 500)
}

test "a history is right or is left to intake, however clocks drift" (seed: u32, steps: u8) {
  var rng = random.new(seed), text: Text = header, clocks = List.filled(listed.size, 0)
  var samples = List.filled(listed.size, List<Sample>())

  // The clocks agree for a while, so that the grid gets to close some days.
  in_step = rng.below(30)
  for step in 0..steps {
    server = rng.below(listed.size)
    since = if step < in_step { clocks.max() else 0 } else { clocks[server] }
    clocks[server] = since + 21_600 * if rng.below(200) == 0 { -1 } else { rng.below(3) }
    (at, load) = (clocks[server] + 10_000_000, i32(rng.below(4) * 3000))
    text.add("{at},{listed[server]},{load / 1000},1,\n")
    samples[server].push(Sample.of(Moment.from_seconds(at), [load, 1000, blank]))
  }

  method = method_for(capacities, interval: 2h)
  for server, history in histories(tally_texts([text], rng.between(1, 5), method), method) {
    expect history is none or history == plain.history_of(samples[server], method)
  }
}

test "every row is read once, whichever byte a cut falls on" {
  text = "\u{feff}{header}\r\n1,db,1,1,1\r\n\n2,web,1,1,1\n3,db,1,1,1\n"
  expect count_readings([header, text, header], each(1..45)) == [1, 2, 0]
}

test "files are put in order of time, but warnings keep theirs" {
  texts: List<Text> = [
    "{header}9,b,,,\n9,db,1,1,1\n9,a,,,\n",
    "{header}1,c,,,\n1,db,1,1,1\n1,a,,,\n",
  ]
  segments = each(1, 2, 5)
  expect count_readings(texts, segments) == [0, 2, 0]
  expect tally_texts(texts, segments, method_for(capacities, interval: 2h))?.unlisted.keys()
    == ["b", "a", "c"]
}

test "a server whose rows are out of order is left to intake" {
  text = "{header}1,web,1,1,1\n5,db,1,1,1\n2,web,1,1,1\n4,db,1,1,1\n"
  expect count_readings([text], each(1..6)) == [2, none, 0]
}

test "a server whose rows step back where the grid stops is left to intake" {
  text = "{header}2,db,1,1,1\n2,web,1,1,1\n1,db,1,1,1\n1,web,1,1,1\n"
  expect count_readings([text], 1) == [none, none, 0]
}

test "a day isn't split by a row that comes after the grid has closed that day" {
  rows = "0,db,9,1,1\n86400,db,9,1,1\n172800,web,1,1,1\n86700,db,9,1,1\n"
  method = method_for(capacities, interval: 2h)
  db = histories(tally_texts([header + rows], each(1..5), method), method)[1]
  samples = [0, 86_400, 86_700].map(at => Sample.of(Moment.from_seconds(at), [9000, 1000, 1000]))
  expect db is none or db == plain.history_of(samples, method)
}

test "a repeat is merged, unless it's in another file and segment" {
  (first, second) = ("5,db,1,1,1\n", "5,db,2,1,1\n")
  expect count_readings([header + first + second], each(1, 2)) == [0, 1, 0]
  expect count_readings([header + first, header + second], 1) == [0, 1, 0]
  expect count_readings([header + first, header + second], 2) == [0, none, 0]
}

test "an export with a row for each resource is tallied as it's read, wherever it's cut" {
  rows = List.filled_by(4, at => "{at},db,1,NaN,NaN\n{at},db,NaN,1,NaN\n\n{at},db,NaN,NaN,1\n")
  expect count_readings([header + rows.join("")], each(1..20)) == [0, 4, 0]
}

test "everything is left to intake if a file is bad, or is mostly out of order" {
  text = each(
    "",
    "time\n",
    header.trim(),
    "{header}1,db,1,1,1\n2,db,1,1,1",
    "{header}bad\n",
    "{header}1,db,1,1,1\n2,db,1,x,1\n",
    "{header}3,db,,,\n2,db,1,1,1\n2,web,1,1,1\n1,db,1,1,1\n1,web,1,1,1\n",
  )
  expect tally_texts([header, text], 1, method_for(capacities, interval: 2h)) is none
}

test "a bad row is noticed in whichever segment it falls" {
  var lines: List<Text> = List.filled_by(12, at => "{at},db,1,1,1\n")
  bad = each(1..12)
  lines[bad] = "{bad},db,1,x,1\n"
  expect tally_texts([header + lines.join("")], each(1, 2, 5), method_for(capacities, interval: 2h))
    is none
}

test "what's left in the buffer doesn't stand in for lines that a file has lost" {
  io.save("short.csv", "1,db,1,1,1\n")
  var buffer = concat(["2,db,1,1,1\n".repeat(2), List<u8>.filled(scanner.margin, 0)])
  expect read_lines(io.open("short.csv"), 0, 22, edit buffer) fails Unsuitable {}
}
