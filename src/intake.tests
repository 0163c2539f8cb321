import system { FakeDisk }
import ./catalog { Server }

with Fs, Disk, FileInfo, FileControl = FakeDisk.new()

const header = "time,server,cpu_cores,memory_gib,disk_mb_s"
const listed: List<Server> = [Server { name: "web", current: 0 }, Server { name: "db", current: 0 }]

fn read_text(text: Str, chunk_bytes: Size = 100) -> Recorded {
  io.save("samples.csv", text)
  add_file(Recorded.new(2), io.reader("samples.csv"), Roster.of(listed), [true, true], chunk_bytes)
}

fn seconds(samples: [Sample]) -> List<Int> { samples.map(sample => sample.at.seconds()) }

test "rows go to their servers, whatever the line endings" {
  recorded =
    read_text("\u{feff}{header}\r\n1,db,1,1,1\r\n\r\n2,old,1,1,1\n\n3,web,1,1,1\n4,db,1,1,1\n")
  expect recorded.samples.map(samples => seconds(samples)) == [[3], [1, 4]]
  expect recorded.unlisted == Set.of(["old"])
}

test "no row is lost between chunks, and a bad one is named by its line" {
  count = 3000
  text = "{header}\n" + List.filled_by(count, second => "{second},web,1,1,1\n").join("")
  expect seconds(read_text(text).samples[0]) == List.filled_by(count, second => second)
  expect read_text("{text}\n0,old,1,x,1\n0,web\n") fails BadLine {
    line: 3003,
    problem: :bad_load(:memory),
  }
}

test "an empty file has no header" {
  expect read_text("") fails BadLine { line: 1, problem: :missing_column("time") }
}

test "a last line with no ending is refused by its number, after any bad row before it" {
  text = "{header}\n" + List.filled_by(3000, second => "{second},web,1,1,1\n").join("")
  expect read_text("{text}9,old,1,1,1") fails BadLine { line: 3002, problem: :no_ending }
  expect read_text("{text}noon,web,1,1,1\n9,web") fails BadLine { line: 3002, problem: :bad_time }
}
