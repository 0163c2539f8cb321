// Reads files or pipes of samples on all cores, and keeps their rows, sorted out by server.
import cores
import io
import streams
import system
import ./history { Sample }
import ./names { Roster }
import ./rows { Layout, Problem }
import ./scanner { Scanner }

pub data Recorded {
  samples: List<List<Sample>>,  // one list for each listed server
  unlisted: Set<Text>,          // the other servers that had rows
}

pub fn Recorded.new(servers: Size) -> Recorded {
  Recorded { samples: List.filled(servers, []), unlisted: Set() }
}

pub data BadLine { line: Int, problem: Problem }

// The rows of some whole lines. If one couldn't be read, it's the last that `lines` counts.
type Chunk { samples: List<(Size, Sample)>, unlisted: Set<Text>, lines: Int, problem: Problem? }

fn read_chunk(take text: List<u8>, layout: Layout, roster: Roster, is_wanted: [Bool]) -> Chunk {
  size = text.size
  text.grow_by(scanner.margin, 0)
  var reader = Scanner.new(roster), samples = List<(Size, Sample)>(), problem: Problem? = none
  reader.each_batch(text, size, layout, roster, batch => {
    batch.each_row((server, at, values) => {
      if is_wanted[server] { samples.push((server, Sample.of(at, values))) }
    })
  }) catch e {
    problem = e
  }

  Chunk { samples, unlisted: reader.take_unlisted(), lines: reader.lines, problem }
}

type ChunkReader { file: io.Reader, lines: streams.LineReader }

fn ChunkReader.next(edit self) -> List<u8>? {
  has_lines = @lines.next(() => @file.next()) catch streams.LineTooLong(_) {
    panic("a line may be of any length")
  }

  if has_lines { @lines.take_line_with_ending() } else { none }
}

type Progress { recorded: Recorded, lines: Int }

fn Progress.add(edit self, take chunk: Chunk) {
  @lines += chunk.lines
  if chunk.problem is some(problem) { fail BadLine { line: @lines, problem } }
  for (position, sample) in chunk.samples { @recorded.samples[position].push(sample) }
  @recorded.unlisted.add_all(chunk.unlisted)
}

// `read_line` wouldn't say whether the line had an ending.
fn read_header(edit file: io.Reader) -> Layout {
  start = file.position()
  line = file.read_until('\n') else return Layout.of_header("")
  if file.position() - start == line.size { fail Problem.no_ending }

  titles = line.strip_prefix("\u{feff}") else line
  Layout.of_header(titles.strip_suffix("\r") else titles)
}

// Returns `recorded` with the wanted servers' rows added. A failure drops them all.
pub fn add_file(
  take recorded: Recorded,
  take file: io.Reader,
  roster: Roster,
  is_wanted: [Bool],
  chunk_bytes: Size = 1 << 20,
) -> Recorded {
  require recorded.samples.size == roster.size() == is_wanted.size

  layout = read_header(edit file) catch Problem(problem) { fail BadLine { line: 1, problem } }

  (progress, _) = cores.fold_stream(
    ChunkReader { file, lines: streams.LineReader.new_batching(system.no_limit, chunk_bytes) },
    ChunkReader.next,
    :in_order,
    Progress { recorded, lines: 1 },
    text => read_chunk(text, layout, roster, is_wanted),
    Progress.add,
  )

  progress.recorded
}
