// The files of samples, which are read a piece at a time and perhaps twice. Their rows only belong
// together if each file stays as it was from before the first read until after the last.
import cli
import io

// Something that was given can't be used, so the run stops with this message and no advice.
pub data BadInput { message: Text }

pub type Input {
  pub readonly name: Text,
  pub readonly path: Path?,     // none for standard input
  redirected: io.File? = none,  // what standard input is, after `< file`
  mark: Mark? = none,           // a pipe has none
}

// Notes how each file is before any is read.
pub fn mark_all(given: [cli.FileOrDash]) -> List<Input> {
  given.map(file => Input.of(file)) catch e { fail BadInput { message: e.unquoted() } }
}

pub fn refuse_changes(files: [Input]) {
  claim if succeeds {
    every file in files { Input.check_unchanged(file) returned _ }
  }

  for file in files {
    file.check_unchanged() catch e { fail BadInput { message: e.unquoted() } }
  }
}

fn Input.of(given: cli.FileOrDash) -> Input {
  var input = Input { name: given.text(), path: given.path() }
  if input.path is some(path) {
    // Even opening a named pipe would disturb its writer.
    stat = io.stat(path) else fail io.error(path, :missing)
    if stat.kind == :file { input.mark = Mark.of(open_if_still_there(path)) }
  } else if io.open_stdin() is some(file) {
    input.mark = Mark.of(file)
    input.redirected = file
  }

  input
}

// It stops where the file ended at first, since a line that's being added may not be whole yet.
pub fn Input.reader(self) -> io.Reader {
  size = @mark?.end else return io.reader_or_stdin(@path)
  if @redirected is some(file) { return file.reader(max_bytes: size) }
  io.open(@path else panic("it has a mark")).into_reader(max_bytes: size)
}

// Fails unless the file is as it was at first, apart from any rows that were added.
fn Input.check_unchanged(self) {
  mark = @mark else return
  if @path is some(path) { mark.check(open_if_still_there(path)) }
  if @redirected is some(file) { mark.check(file) }
}

fn open_if_still_there(path: Path) -> io.File {
  io.open(path) catch io.Error { reason: :missing, .. } { fail io.error(path, :changed) }
}

type Mark { stat: io.Stat, last_bytes: List<u8>, end: Size }

fn Mark.of(file: io.File) -> Mark {
  stat = file.stat()
  last_bytes = bytes_before(file, stat.size)

  // If a longer file was written over it just now, the checks won't notice, so all of that is read.
  Mark { stat, last_bytes, end: file.size() }
}

// Adding rows changes a file's time, and a new file can get the identity of a removed one. So the
// old end has to be in its place too.
fn Mark.check(self, file: io.File) {
  stat = file.stat()
  if not stat.is_same_file(@stat)
      or (stat.size == @stat.size and stat.modified != @stat.modified)
      or bytes_before(file, @stat.size) != @last_bytes {
    fail file.error(:changed)
  }
}

fn bytes_before(file: io.File, end: Size) -> List<u8> {
  size = min(end, 1024)
  file.read_exact(end - size, size) else fail file.error(:changed)
}
