// Reads the lines of a file of samples.
import csv
import time
import ./amounts { Amount, Resource }
import ./history { Sample }

type Column = time | server | load(Resource) | ignored

const needed: List<Column> = [:time, :server, :load(:cpu), :load(:memory), :load(:disk)]

fn Column.title(self) -> Str {
  match self {
    :time => "time"
    :server => "server"
    :load(resource) => resource.column
    :ignored => ""
  }
}

// What each column of one file holds.
pub type Layout { columns: List<Column> }

pub data Row { server: Text, sample: Sample }

pub type Problem =
  | not_utf8
  | bad_csv(csv.ErrorKind)
  | missing_column(Text)
  | repeated_column(Text)
  | bad_time
  | no_server
  | bad_load(Resource)

pub fn Problem.message(self) -> Text {
  match self {
    :not_utf8 => "the line isn't UTF-8"
    :bad_csv(kind) => "{kind.message()}"
    :missing_column(title) => "there's no column named {title}"
    :repeated_column(title) => "two columns are named {title}"
    :bad_time => "time has to be like 2026-03-01T14:05:00Z, or whole seconds since 1970"
    :no_server => "server can't be blank"
    :bad_load(resource) => "{resource.column} has to be from 0 to 1,000,000, or blank for a gap"
  }
}

pub fn Layout.of_header(line: [u8]) -> Layout {
  titles = split_cells(line)
  for column in needed {
    uses = titles.count(title => title.trim() == column.title())
    if uses == 0 { fail Problem.missing_column(column.title()) }
    if uses > 1 { fail Problem.repeated_column(column.title()) }
  }

  Layout {
    columns: titles.map(
      title => needed.first_where(column => column.title() == title.trim()) else :ignored
    ),
  }
}

// The line comes without its ending.
pub fn Layout.read_row(self, line: [u8]) -> Row {
  cells = split_cells(line)
  if cells.size != @columns.size { fail Problem.bad_csv(:wrong_cell_count) }

  var server = "", sample = Sample { at: Moment.epoch(), cpu: none, memory: none, disk: none }
  for at, column in @columns {
    cell = cells[at].trim()
    match column {
      :time => sample.at = parse_time(cell) else fail Problem.bad_time
      :server => server = cell
      :load(resource) => if not is_gap(cell) {
        sample.set_load(resource, amounts.parse(cell) else fail Problem.bad_load(resource))
      }
      :ignored => {}
    }
  }

  if server.is_empty() { fail Problem.no_server }
  Row { server, sample }
}

fn split_cells(line: [u8]) -> List<Text> {
  text = line.utf8() else fail Problem.not_utf8
  var reader = csv.reader(text, ',')
  _ = reader.next() catch e { fail Problem.bad_csv(e.kind) }
  reader.row
}

fn is_gap(cell: [u8]) -> Bool { cell.is_empty() or cell.equals_no_case_ascii("nan") }

// Milliseconds since 1970 would be after the year 9999, so they're refused and not misread.
fn parse_time(cell: [u8]) -> Moment? {
  if cell.parse_digits_max(10, time.max_millis / 1000) is some(seconds) {
    return Moment.from_seconds(seconds)
  }

  time.parse(cell)
}

// A row that borrows its server's name from the text. `end` is where the next line starts.
pub data QuickRow { server: [u8], sample: Sample, end: Size }

const ordinary = ascii_set_where(c => c is ' '..='~' and c != '"' and c != ',')

// Reads the line at `start` without allocating, if it's as plain as nearly every export's are: in
// ASCII, with a line ending, and with no exponents, or commas or quotes inside a cell. Otherwise it
// returns none, and `read_row` decides.
pub inline fn Layout.read_quickly(self, text: [u8], start: Size) -> QuickRow? {
  require start <= text.size

  var sample = Sample { at: Moment.epoch(), cpu: none, memory: none, disk: none }
  var server = text[..0], at = start
  for position, column in @columns {
    if position > 0 and not pass_over(text, edit at, ',') { return none }
    is_quoted = pass_over(text, edit at, '"')
    match column {
      :time => sample.at = try parse_time(take_cell(text, edit at))
      :server => server = take_cell(text, edit at).trim()
      :load(resource) => if (try text.get(at)).is_digit() {
        sample.set_load(resource, try amounts.take_decimal(text, edit at))
      }
      :ignored => _ = take_cell(text, edit at)
    }

    if is_quoted and not pass_over(text, edit at, '"') { return none }
  }

  _ = pass_over(text, edit at, '\r')
  if not pass_over(text, edit at, '\n') or server.is_empty() { return none }
  QuickRow { server, sample, end: at }
}

inline fn pass_over(text: [u8], edit at: Size, byte: u8) -> Bool {
  if text.get(at) != byte { return false }
  at += 1
  true
}

inline fn take_cell(text: [u8], edit at: Size) -> [u8] {
  from = at
  at = text.skip(from, ordinary)
  text[from..at]
}
