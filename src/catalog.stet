// Reads the price list and the list of servers, which are small CSV files.
import csv
import system
import ./amounts { Amount, Resource, Thousandths }

pub type Money = Decimal(2)
pub type Price = Money where 0 <= it <= 1_000_000_000, "has to be from 0 to 1,000,000,000"

pub data Machine { name: Text, cpu: Amount, memory: Amount, disk: Amount, price: Price }

pub fn Machine.capacity(self, resource: Resource) -> Amount {
  match resource {
    :cpu => @cpu
    :memory => @memory
    :disk => @disk
  }
}

// `current` is the position of its size in the price list.
pub data Server { name: Text, current: Size }

pub data BadList { message: Text }

BadList is Shown {
  fn text(self) -> Text { @message }
}

pub type Name = Text where not it.is_empty(), "can't be blank"
type Capacity = Thousandths where 0 < it <= 1_000_000, "has to be above 0 and at most 1,000,000"

data PriceRow {
  size: Name,
  cpu_cores: Capacity,
  memory_gib: Capacity,
  disk_mb_s: Capacity,
  monthly_price: Price,
}

data ServerRow { server: Name, size: Name }

PriceRow is csv.Csv
ServerRow is csv.Csv

// Fails unless each line is CSV by itself. Otherwise two stray quotes would make one cell of all
// the rows between them.
pub fn check_lines(text: Str) {
  for at, line in text.lines() {
    _ = csv.rows(line, ',') catch e {
      fail BadList {
        message: if e.kind is :unclosed_quote {
          "a quote isn't closed, and a row has to be on one line, on line {at + 1}"
        } else {
          "{csv.ParseError { line: at + 1, kind: e.kind }}"
        },
      }
    }
  }
}

// Only the extra columns, which are ignored, may share a name.
fn read_rows<Row: csv.Csv + Owned>(text: Str) -> List<Row> {
  var header = csv.reader(text, ',')
  _ = header.next() catch e { fail BadList { message: "{e}" } }
  for name in csv.column_names<Row>() {
    if header.row.count(title => title.trim() == name) > 1 {
      fail BadList { message: "two columns are named {name}" }
    }
  }

  options = csv.Options {
    header_rules: csv.HeaderRules { duplicate_names: :first },
    max_row_bytes: system.no_limit,
  }

  csv.decode_with<Row>(text, options, records: csv.RecordOptions { trim_cells: true }) catch e {
    fail BadList { message: "{e}" }
  }
}

pub fn read_prices(text: Str) -> List<Machine> {
  rows = read_rows<PriceRow>(text)
  refuse_repeats("size", rows.map(row => row.size))
  rows.map(row => Machine {
    name: row.size,
    cpu: i32(row.cpu_cores.units),
    memory: i32(row.memory_gib.units),
    disk: i32(row.disk_mb_s.units),
    price: row.monthly_price,
  })
}

// A column of the price list as it was written, with a cell for each size.
pub data Column { title: Text, cells: List<Text> }

// The text is one that `read_prices` accepts. Extra columns are included.
pub fn read_columns(text: Str) -> List<Column> {
  rows = csv.rows(text, ',') catch e { fail BadList { message: "{e}" } }

  // A row of empty cells isn't a size, so `read_prices` skips it too.
  sizes = rows[1..].filter(row => row.any(cell => not cell.is_empty()))
  List.filled_by(rows[0].size, at => Column {
    title: trimmed(rows[0][at]),
    cells: sizes.map(row => copy trimmed(row[at])),
  })
}

// Drops what a list's reader drops around a cell.
pub fn trimmed(cell: Str) -> Str { cell.trim_chars(spaces) }

const spaces = ascii_set(" \t")

pub fn read_servers(text: Str, machines: [Machine]) -> List<Server> {
  rows = read_rows<ServerRow>(text)
  refuse_repeats("server", rows.map(row => row.server))
  rows.map(row => Server {
    name: row.server,
    current: machines.find_where(machine => machine.name == row.size)
      else fail BadList { message: "{row.server} has the size {row.size}, which has no price" },
  })
}

fn refuse_repeats(kind: Str, names: [Name]) {
  var seen = Set<Text>()
  for name in names {
    if seen.has(name) {
      fail BadList { message: "the {kind} {name} is listed twice" }
    }

    seen.add(name)
  }
}
