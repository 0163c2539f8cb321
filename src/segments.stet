// Tallies files of samples without keeping them. The files are put in order of time and cut into a
// segment for each core, and each server's stretches are joined at the end.
//
// That can't work for a server whose rows are out of order, or for a pipe, which couldn't be read
// again if they were. Those are left to intake, and so is saying what's wrong with a file.
import cores
import io
import ./grid { Grid }
import ./history { Sample }
import ./names { Roster }
import ./recorder { Methods, Recorder, Stretch, are_true, samples_in }
import ./rows { Layout }
import ./scanner { Batch, Scanner }

pub data Tallied {
  segments: List<List<Stretch>>,  // each has a stretch for every listed server
  unlisted: Set<Text>,            // the other servers that had rows
}

// Tests make these small, so that a few rows are enough to cross them.
pub data CutLimits {
  most_segments: Int where it > 0,
  least_segment_bytes: Int where it > 0,
  piece_bytes: Int where it > 0 = 1 << 18,  // how much is read at once, which stays in the cache
}

// A segment takes some kilobytes of memory for each server, so it should have more input than that.
pub fn CutLimits.usual(servers: Size) -> CutLimits {
  CutLimits { most_segments: cores.count(), least_segment_bytes: (1 << 20) + servers * (1 << 14) }
}

// Returns none if intake has to read the files instead.
pub fn tally(paths: [Path], roster: Roster, methods: Methods, limits: CutLimits) -> Tallied? {
  claim if result is some(tallied) { are_true(tallied.segments, roster.size(), methods) }

  found = {
    files = List
      .filled_by(paths.size, at => SampleFile.of(paths[at], at))
      .sorted_by(file => file.first_time)
    cores.map(cut(files, limits), parts => tally_segment(parts, files, roster, methods, limits))
  } catch _ {
    return none
  }

  // The warnings come in the order of the command line.
  var unlisted = Set<Text>()
  for (_, names) in found.flat_map(segment => segment.unlisted).sorted_by(part => part.0) {
    unlisted.add_all(names)
  }

  var segments = List<List<Stretch>>()
  prove every segment in found { are_true(segment.stretches, roster.size(), methods) }
  for segment in take found { segments.append(segment.stretches) }

  Tallied { segments, unlisted }
}

type Unsuitable {}

type SampleFile {
  path: Path,
  position: Size,  // on the command line
  size: Size,
  layout: Layout,
  first_row: Size,  // its offset
  first_time: Moment,
}

fn SampleFile.of(path: Path, position: Size) -> SampleFile {
  // Even opening a named pipe would disturb its writer.
  if io.stat(path)?.kind != :file { fail Unsuitable {} }

  file = io.open(path)
  size = file.size()
  if size == 0 or file.read_exact(size - 1, 1) != ['\n'] { fail Unsuitable {} }

  var reader = file.reader(max_bytes: size)
  layout = Layout.of_header(reader.read_line() else [])
  first_row = reader.position()
  var first_time = Moment.epoch()
  while reader.read_line() is some(line) {
    if line.is_empty() { continue }
    first_time = layout.read_row(line).sample.at
    break
  }

  SampleFile { path, position, size, layout, first_row, first_time }
}

// The lines of a file in a range of offsets, once each end has moved on to the next instant.
type Part { file: Size, from: Size, to: Size }

fn cut(files: [SampleFile], limits: CutLimits) -> List<List<Part>> {
  total = files.sum(file => file.size - file.first_row)
  count = (total / limits.least_segment_bytes).clamp(1, limits.most_segments)
  List.filled_by(count, segment => {
    (start, end) = (total * segment / count, total * (segment + 1) / count)
    var parts = List<Part>(), before = 0
    for at, file in files {
      bytes = file.size - file.first_row
      (from, to) = (max(start - before, 0), min(end - before, bytes))
      if from < to {
        parts.push(Part { file: at, from: file.first_row + from, to: file.first_row + to })
      }

      before += bytes
    }

    parts
  })
}

type Segment {
  stretches: List<List<Stretch>>,
  unlisted: List<(Size, Set<Text>)>,  // for each part, with its file's position
}

fn tally_segment(
  parts: [Part],
  files: [SampleFile],
  roster: Roster,
  methods: Methods,
  limits: CutLimits,
) -> Segment {
  claim if succeeds { are_true(result.stretches, roster.size(), methods) }

  var tallier = Tallier { servers: roster.size(), grid: Grid.new(roster.size()) }
  var reader = Scanner.new(roster)
  var buffer = List<u8>.filled(limits.piece_bytes + scanner.margin, 0)
  var unlisted = List<(Size, Set<Text>)>()
  for part in parts {
    // Whatever the scanner reads, the tallier accounts for every row that it's given.
    invariant tallier.is_true(methods) and tallier.servers == roster.size()

    file = files[part.file]
    opened = io.open(file.path)
    var at = next_instant(opened, file, part.from)
    end = next_instant(opened, file, part.to)
    while at < end {
      size = read_lines(opened, at, end, edit buffer)
      reader.each_batch(buffer, size, file.layout, roster, batch => { tallier.add(batch, methods) })

      if tallier.out_of_order() * 2 > roster.size() { fail Unsuitable {} }
      at += size
    }

    unlisted.push((file.position, reader.take_unlisted()))
  }

  Segment { stretches: tallier.finish(methods), unlisted }
}

// Returns an offset from `at` on where an instant's rows start, or else the file's size. A load
// and a NaN at one instant couldn't be merged if they were in different segments.
fn next_instant(opened: io.File, file: SampleFile, at: Size) -> Size {
  if at == file.first_row or at == file.size { return at }

  var reader = opened.reader(at: at - 1, max_bytes: file.size - (at - 1))
  _ = reader.read_until('\n') else fail Unsuitable {}
  var instant: Moment? = none
  loop {
    start = reader.position()
    line = reader.read_line() else return start
    if line.is_empty() { continue }
    time = file.layout.read_row(line).sample.at
    if instant is some(earlier) and earlier != time { return start }
    instant = time
  }
}

// Reads at least one whole line into the buffer, and returns the size of the whole lines.
fn read_lines(file: io.File, at: Size, end: Size, edit buffer: List<u8>) -> Size {
  loop {
    size = min(buffer.size - scanner.margin, end - at)
    if file.read_at(at, edit buffer[..size]) < size { fail Unsuitable {} }
    if at + size == end { return size }
    if buffer[..size].find_last('\n') is some(last) { return last + 1 }
    buffer.grow_by(size, 0)
  }
}

// A segment's rows go to a grid for as long as they suit one, and then to a recorder.
type Tallier {
  servers: Size,
  grid: Grid?,
  recorder: Recorder? = none,
  finished: List<List<Stretch>> = [],
}

spec fn Tallier.is_true(self, methods: Methods) -> Bool {
  are_true(@finished, @servers, methods) and match (@grid, @recorder) {
    (some(grid), none) => grid.is_true(methods) and grid.samples.size == @servers
    (none, some(recorder)) => recorder.is_true(@servers, methods)
    else => false
  }
}

// All the rows of this server that it was given.
spec fn Tallier.samples_of(self, server: Size) -> [Sample] {
  in_grid = if @grid is some(grid) and server < grid.samples.size {
    grid.samples[server]
  } else {
    []
  }

  in_recorder = if @recorder is some(recorder) { recorder.samples_of(server) } else { [] }
  samples_in(@finished, server) + in_grid + in_recorder
}

fn Tallier.add(edit self, batch: Batch, methods: Methods) {
  proved require @is_true(methods)
  claim @is_true(methods) and @servers == old @servers

  // No row is dropped, repeated or given to another server.
  claim every server in 0..@servers {
    @samples_of(server) == (old self).samples_of(server) + batch.samples_of(server, 0, batch.size)
  }

  var taken: Size = 0
  if edit @grid is some(grid) {
    taken = grid.add(batch, methods)
    if taken == batch.size { return }
  }

  if @grid.take() is some(grid) {
    @finished.push(grid.finish(methods))
    @recorder = Recorder.new(@servers)
  }

  edit recorder = @recorder else panic("a recorder follows the grid")
  recorder.add_lines(batch, taken, methods)
  prove every server in 0..@servers {
    batch.samples_of(server, 0, batch.size)
      == batch.samples_of(server, 0, taken) + batch.samples_of(server, taken, batch.size)
  } by {
    scanner.lines_follow(batch, server, 0, taken, batch.size)
  }
}

fn Tallier.out_of_order(self) -> Int { @recorder?.out_of_order else 0 }

fn Tallier.finish(take self, methods: Methods) -> List<List<Stretch>> {
  proved require @is_true(methods)
  claim are_true(result, @servers, methods)
  claim every server in 0..@servers { samples_in(result, server) == @samples_of(server) }

  if @grid.take() is some(grid) { @finished.push(grid.finish(methods)) }
  if @recorder.take() is some(recorder) { @finished.push(recorder.finish(methods)) }
  @finished
}
