// Reads the rows of the price list, the servers or the rules, which are small CSV files.
import csv
import system

pub data BadList { message: Text }

BadList is Shown {
  fn text(self) -> Text { @message }
}

// One can only be made for a text whose rows are each on one line.
pub type ListReader {
  pub readonly titles: List<Text>,  // as they were written
  pub readonly header_line: Size,
  lines: List<Str>,  // with their endings
  lines_read: Size = 0,
  reader: csv.LineReader,
}

pub fn ListReader.new(text: Str) -> ListReader {
  refuse_split_rows(text)
  var header = csv.reader(text, ',')
  _ = header.next() catch e { fail BadList { message: "{e}" } }
  ListReader {
    titles: header.row,
    header_line: header.line,
    lines: text.split_inclusive('\n'),
    reader: csv.named_line_reader_with(csv_options()),
  }
}

fn csv_options() -> csv.Options {
  csv.Options {
    header_rules: csv.HeaderRules { duplicate_names: :first },
    max_row_bytes: system.no_limit,
  }
}

// Each line has to be CSV by itself. Otherwise two stray quotes would make one cell of all the rows
// between them.
fn refuse_split_rows(text: Str) {
  for at, line in text.lines() {
    _ = csv.rows(line, ',') catch e {
      fail BadList {
        message: if e.kind is :unclosed_quote {
          "a quote isn't closed, and a row has to be on one line, on line {at + 1}"
        } else {
          "{csv.ParseError { line: at + 1, kind: e.kind }}"
        },
      }
    }
  }
}

// Fails unless each of the record's fields has exactly one column. Others may share a name.
pub fn ListReader.check_columns<Row: csv.Csv + Owned>(self) {
  for name in csv.column_names<Row>() {
    if @titles.count(title => title.trim() == name) > 1 {
      fail BadList { message: "two columns are named {name}" }
    }
  }

  // Decoding the header alone finds a missing column even if there are no rows.
  header = @lines[..if @titles.is_empty() { @lines.size } else { @header_line }].join("")
  records = csv.RecordOptions { trim_cells: true }
  _ = csv.decode_with<Row>(header, csv_options(), records: records) catch e {
    fail BadList { message: "{e}" }
  }
}

// Moves to the next row below the header, past any lines with nothing on them. Returns false at the
// end.
pub fn ListReader.next(edit self) -> Bool {
  while @lines.get(@lines_read) is some(line) {
    @lines_read += 1
    match @reader.add_line(line) {
      :row => return true
      :need_input => {}
      :invalid(kind) => fail BadList { message: "{csv.ParseError { line: @line(), kind }}" }
    }
  }

  false
}

// This is the number of the current row's line.
pub fn ListReader.line(self) -> Size { @lines_read }

// A spreadsheet saves an empty row as `,,,`.
pub fn ListReader.is_empty_row(self) -> Bool { @reader.row.all(cell => cell.is_empty()) }

// Returns the current row's text under one of the titles, without spaces around it.
pub fn ListReader.cell(self, column: Size) -> Str { trimmed(@reader.row[column]) }

pub fn ListReader.decode<Row: csv.Csv + Owned>(self, allow_missing: [Str] = []) -> Row {
  @reader.decode<Row>(csv.RecordOptions { allow_missing, trim_cells: true }) catch e {
    fail BadList { message: "{e}" }
  }
}

// Drops what `decode` drops around a cell.
pub fn trimmed(cell: Str) -> Str { cell.trim_chars(spaces) }

const spaces = ascii_set(" \t")
