// Reads the rules, which are a small CSV file. Anything that may be a typing slip is refused.
import csv
import ./advice { Percent, Tolerance }
import ./catalog { BadList, Column, Machine, Name, trimmed }
import ./ladder { Headroom }
import ./patterns { NameList, Pattern }

pub data Rule { line: Size, server: Pattern, cells: Cells }

// A blank cell is none.
pub data Cells {
  sizes: List<Bool>? = none,  // whether each size in the price list matches one of the patterns
  same: List<Size>? = none,   // positions among the price list's columns
  headroom: Headroom? = none,
  tolerance: Tolerance? = none,
}

// The numbers are text here, since csv wouldn't take the same ones as the options do.
data Row { server: Name, sizes: Text?, same: Text?, headroom: Text?, tolerance: Text? }

Row is csv.Csv

const titles: [Str] = ["server", "sizes", "same", "headroom", "tolerance", "note"]

pub fn read(text: Str, machines: [Machine], columns: [Column]) -> List<Rule> {
  sizes = NameList(machines.map(machine => machine.name))
  var rules = List<Rule>()
  {
    check_header(text)
    var reader = csv.named_reader(text, ',')
    while reader.next() {
      row = reader.decode<Row>(csv.RecordOptions { allow_missing: titles[1..], trim_cells: true })
      rules.push(rule_of(row, reader.line, sizes, columns))
    }
  } catch e {
    fail BadList { message: "{e}" }
  }

  rules
}

fn slip(problem: Str, line: Size) -> BadList { BadList { message: "{problem}, on line {line}" } }

fn check_header(text: Str) {
  var header = csv.reader(text, ',')
  _ = header.next()
  given = header.row.map(title => trimmed(title))
  for at, title in given {
    if not titles.has(title) {
      fail slip("the column \"{title}\" isn't one of {titles.join(", ")}", header.line)
    }

    if given[..at].has(title) { fail slip("two columns are named {title}", header.line) }
  }

  if not given.has("server") { fail slip("there's no column named server", header.line) }
}

fn rule_of(row: Row, line: Size, sizes: NameList, columns: [Column]) -> Rule {
  var cells = Cells {}
  if row.sizes is some(cell) { cells.sizes = read_sizes(cell, line, sizes) }
  if row.same is some(cell) { cells.same = read_same(cell, line, columns) }
  if row.headroom is some(cell) {
    cells.headroom = read_headroom(cell)
      else fail slip("headroom: \"{cell}\" has to be a whole number from 0 to 1,000,000", line)
  }

  if row.tolerance is some(cell) {
    cells.tolerance = read_tolerance(cell) else fail slip(
      "tolerance: \"{cell}\" has to be from 0 to 100, with at most 2 decimal places",
      line,
    )
  }

  Rule { line, server: Pattern(row.server), cells }
}

fn read_headroom(cell: Str) -> Headroom? { Headroom.of(try cell.to_int()) }

fn read_tolerance(cell: Str) -> Tolerance? { Tolerance.of(try Percent.read(cell)) }

fn read_sizes(cell: Str, line: Size, sizes: NameList) -> List<Bool> {
  var is_matched = List.filled(sizes.names.size, false)
  for part in cell.split('|') {
    pattern = Pattern(trimmed(part))
    found = sizes.matching(pattern)
    if found.is_empty() { fail slip("sizes: \"{pattern.text}\" matches no size", line) }
    for at in found { is_matched[at] = true }
  }

  is_matched
}

fn read_same(cell: Str, line: Size, columns: [Column]) -> List<Size> {
  if cell == "-" { return [] }

  var positions = List<Size>()
  for part in cell.split('|') {
    title = trimmed(part)
    if title.is_empty() { fail slip("same: a column's name can't be blank", line) }
    at = columns.find_where(column => column.title == title)
      else fail slip("same: the price list has no column named {title}", line)
    if columns[at + 1..].any(column => column.title == title) {
      fail slip("same: the price list has two columns named {title}", line)
    }

    positions.push(at)
  }

  positions
}
