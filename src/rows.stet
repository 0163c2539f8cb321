// Reads the header of a file of samples, and any one line of it. This is the plain reader, which
// decides what a line means. The scanner reads ordinary lines faster.
import csv
import time
import ./amounts { Value, Resource, blank, nan }
import ./history { Sample }

// What one column of a file of samples holds.
pub type Field = time | server | load(Resource) | ignored

const needed: List<Field> = [:time, :server, :load(:cpu), :load(:memory), :load(:disk)]

fn Field.title(self) -> Str {
  match self {
    :time => "time"
    :server => "server"
    :load(resource) => resource.column
    :ignored => ""
  }
}

// It has a field for each column of one file.
pub type Layout { pub readonly fields: List<Field> }

pub data Row { server: Text, sample: Sample }

pub type Problem =
  | no_ending
  | not_utf8
  | bad_csv(csv.ErrorKind)
  | missing_column(Text)
  | repeated_column(Text)
  | bad_time
  | no_server
  | bad_load(Resource)

pub fn Problem.message(self) -> Text {
  match self {
    :no_ending => "it has no line ending, and may have been cut off"
    :not_utf8 => "the line isn't UTF-8"
    :bad_csv(kind) => "{kind.message()}"
    :missing_column(title) => "there's no column named {title}"
    :repeated_column(title) => "two columns are named {title}"
    :bad_time => "time has to be like 2026-03-01T14:05:00Z, or whole seconds since 1970"
    :no_server => "server can't be blank"
    :bad_load(resource) => "{resource.column} has to be from 0 to 1,000,000, or blank for a gap"
  }
}

pub fn Layout.of_header(line: [u8]) -> Layout {
  titles = split_cells(line)
  for field in needed {
    uses = titles.count(title => title.trim() == field.title())
    if uses == 0 { fail Problem.missing_column(field.title()) }
    if uses > 1 { fail Problem.repeated_column(field.title()) }
  }

  Layout {
    fields: titles.map(
      title => needed.first_where(field => field.title() == title.trim()) else :ignored
    ),
  }
}

// The line comes without its ending.
pub fn Layout.read_row(self, line: [u8]) -> Row {
  cells = split_cells(line)
  if cells.size != @fields.size { fail Problem.bad_csv(:wrong_cell_count) }

  var server = "", moment = Moment.epoch(), values: [Value; 3] = [blank; 3]
  for at, field in @fields {
    cell = cells[at].trim()
    match field {
      :time => moment = parse_time(cell) else fail Problem.bad_time
      :server => server = cell
      :load(resource) =>
        values[Int(resource)] = parse_value(cell) else fail Problem.bad_load(resource)
      :ignored => {}
    }
  }

  if server.is_empty() { fail Problem.no_server }
  Row { server, sample: Sample.of(moment, values) }
}

fn split_cells(line: [u8]) -> List<Text> {
  text = line.utf8() else fail Problem.not_utf8
  var reader = csv.reader(text, ',')
  _ = reader.next() catch e { fail Problem.bad_csv(e.kind) }
  reader.row
}

fn parse_value(cell: [u8]) -> Value? { parse_no_load(cell) else try amounts.parse(cell) }

// Returns none unless the cell is blank or a NaN.
pub fn parse_no_load(cell: [u8]) -> Value? {
  if cell.is_empty() { blank } else if cell.equals_no_case_ascii("nan") { nan } else { none }
}

// Milliseconds since 1970 would be after the year 9999, so they're refused and not misread.
pub fn parse_time(cell: [u8]) -> Moment? {
  if cell.parse_digits_max(10, time.max_millis / 1000) is some(seconds) {
    return Moment.from_seconds(seconds)
  }

  time.parse(cell)
}
