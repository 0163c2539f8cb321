import system { FakeDisk }

with Fs, Disk, FileInfo, FileControl = FakeDisk.new()

const rows = "time,server,cpu_cores,memory_gib,disk_mb_s\n{"1,db,1,1,1\n".repeat(200)}"

test "a file may grow, but it has to be the same one, with its old end in place" {
  io.save("live.csv", rows)
  input = Input { name: "live.csv", path: "live.csv", mark: Mark.of(io.open("live.csv")) }
  io.append_lines("live.csv", "2,db,1,1,1\n")
  expect input.check_unchanged() succeeds

  io.open_to_write("live.csv").write_at(rows.size - 4, "9")
  expect input.check_unchanged() fails io.Error { reason: :changed, .. }

  // This is another file, which has grown too, and only differs far from its end.
  io.save("live.csv", rows.replace("cpu_cores,memory_gib", "memory_gib,cpu_cores") + "\n")
  expect input.check_unchanged() fails io.Error { reason: :changed, .. }

  io.remove("live.csv")
  expect input.check_unchanged() fails io.Error { reason: :changed, .. }
}

test "what's added after a file was marked isn't read" {
  io.save("live.csv", rows)
  input = Input { name: "live.csv", path: "live.csv", mark: Mark.of(io.open("live.csv")) }
  io.open_to_write("live.csv").add("2,db,1,1,1")
  expect input.reader().read_all() == rows
}
