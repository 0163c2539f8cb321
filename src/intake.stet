// Reads files of samples on all cores, and sorts their rows out by server.
import cores
import io
import streams
import system
import ./catalog { Server }
import ./history { Sample }
import ./rows { Layout, Problem }

pub data Recorded {
  samples: List<List<Sample>>,  // one list for each listed server
  unlisted: Set<Text>,          // the other servers that had rows
}

pub fn Recorded.new(servers: Size) -> Recorded {
  Recorded { samples: List.filled(servers, []), unlisted: Set() }
}

pub data BadLine { line: Int, problem: Problem }

// The rows of some whole lines. If one couldn't be read, it's the last that `lines` counts.
type Batch {
  samples: List<(Size, Sample)> = [],
  unlisted: Set<Text> = Set(),
  lines: Int = 0,
  problem: Problem? = none,
}

type Positions = Map<List<u8>, Size>

inline fn Batch.add(edit self, server: [u8], sample: Sample, positions: Positions) {
  match positions.get(server) {
    some(position) => @samples.push((position, sample))
    none => @unlisted.add(server.utf8() else panic("a row that was read is UTF-8"))
  }
}

fn read_batch(text: [u8], layout: Layout, positions: Positions) -> Batch {
  var batch = Batch {}, at: Size = 0
  while at < text.size {
    batch.lines += 1
    if layout.read_quickly(text, at) is some(row) {
      batch.add(row.server, row.sample, positions)
      at = row.end
      continue
    }

    end = at + text[at..].find_or_end('\n')
    line = text[at..end].strip_suffix("\r") else text[at..end]
    at = min(end + 1, text.size)
    if line.is_empty() { continue }

    row = layout.read_row(line) catch problem {
      batch.problem = problem
      break
    }

    batch.add(row.server, row.sample, positions)
  }

  batch
}

type Source { file: io.Reader, lines: streams.LineReader }

fn Source.next(edit self) -> List<u8>? {
  has_lines = @lines.next(() => @file.next()) catch streams.LineTooLong(_) {
    panic("a line may be of any length")
  }

  if has_lines { @lines.take_line_with_ending() } else { none }
}

type Progress { recorded: Recorded, lines: Int }

fn Progress.add(edit self, take batch: Batch) {
  @lines += batch.lines
  if batch.problem is some(problem) { fail BadLine { line: @lines, problem } }
  for (position, sample) in batch.samples { @recorded.samples[position].push(sample) }
  @recorded.unlisted.add_all(batch.unlisted)
}

// Returns `recorded` with the file's rows added. A failure drops them all.
pub fn add_file(
  take recorded: Recorded,
  take file: io.Reader,
  servers: [Server],
  batch_bytes: Size = 1 << 20,
) -> Recorded {
  require recorded.samples.size == servers.size

  header = file.read_line() else []
  layout = Layout.of_header(header) catch problem { fail BadLine { line: 1, problem } }
  var positions: Positions = Map()
  for position, server in servers { positions[copy server.name.bytes] = position }

  (progress, _) = cores.fold_stream(
    Source { file, lines: streams.LineReader.new_batching(system.no_limit, batch_bytes) },
    Source.next,
    :in_order,
    Progress { recorded, lines: 1 },
    text => read_batch(text, layout, positions),
    Progress.add,
  )

  progress.recorded
}
