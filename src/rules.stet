// Reads the rules, which are a small CSV file. Anything that may be a typing slip is refused.
import csv
import ./advice { Percent, Tolerance }
import ./catalog { Name, PriceList }
import ./ladder { Headroom }
import ./list_reader { BadList, ListReader, trimmed }
import ./patterns { NameList, Pattern }

pub data Rule { line: Size, server: Pattern, cells: Cells }

// A blank cell is none.
pub data Cells {
  sizes: List<Bool>? = none,  // whether each size in the price list matches one of the patterns
  same: List<Size>? = none,   // positions among the price list's columns
  headroom: Headroom? = none,
  tolerance: Tolerance? = none,
}

// The numbers are text here, since csv wouldn't take the same ones as the options do.
data Row { server: Name, sizes: Text?, same: Text?, headroom: Text?, tolerance: Text? }

Row is csv.Csv

const titles: [Str] = ["server", "sizes", "same", "headroom", "tolerance", "note"]

pub fn read(text: Str, prices: PriceList) -> List<Rule> {
  sizes = NameList(prices.machines.map(machine => machine.name))
  var reader = ListReader(text), rules = List<Rule>()
  check_header(reader)
  while reader.next() {
    row = reader.decode<Row>(allow_missing: titles[1..])
    rules.push(rule_of(row, reader.line(), sizes, prices.titles))
  }

  rules
}

fn slip(problem: Str, line: Size) -> BadList { BadList { message: "{problem}, on line {line}" } }

fn check_header(reader: ListReader) {
  (given, line) = (reader.titles.map(title => trimmed(title)), reader.header_line)
  for at, title in given {
    if not titles.has(title) {
      fail slip("the column \"{title}\" isn't one of {titles.join(", ")}", line)
    }

    if given[..at].has(title) { fail slip("two columns are named {title}", line) }
  }

  if not given.has("server") { fail slip("there's no column named server", line) }
}

fn rule_of(row: Row, line: Size, sizes: NameList, price_titles: [Text]) -> Rule {
  var cells = Cells {}
  if row.sizes is some(cell) { cells.sizes = read_sizes(cell, line, sizes) }
  if row.same is some(cell) { cells.same = read_same(cell, line, price_titles) }
  if row.headroom is some(cell) {
    cells.headroom = read_headroom(cell)
      else fail slip("headroom: \"{cell}\" has to be a whole number from 0 to 1,000,000", line)
  }

  if row.tolerance is some(cell) {
    cells.tolerance = read_tolerance(cell) else fail slip(
      "tolerance: \"{cell}\" has to be from 0 to 100, with at most 2 decimal places",
      line,
    )
  }

  Rule { line, server: Pattern(row.server), cells }
}

fn read_headroom(cell: Str) -> Headroom? { Headroom.of(try cell.to_int()) }

fn read_tolerance(cell: Str) -> Tolerance? { Tolerance.of(try Percent.read(cell)) }

fn read_sizes(cell: Str, line: Size, sizes: NameList) -> List<Bool> {
  var is_matched = List.filled(sizes.names.size, false)
  for part in cell.split('|') {
    pattern = Pattern(trimmed(part))
    found = sizes.matching(pattern)
    if found.is_empty() { fail slip("sizes: \"{pattern.text}\" matches no size", line) }
    for at in found { is_matched[at] = true }
  }

  is_matched
}

fn read_same(cell: Str, line: Size, price_titles: [Text]) -> List<Size> {
  if cell == "-" { return [] }

  var positions = List<Size>()
  for part in cell.split('|') {
    title = trimmed(part)
    if title.is_empty() { fail slip("same: a column's name can't be blank", line) }
    at = price_titles.find_where(other => other == title)
      else fail slip("same: the price list has no column named {title}", line)
    if price_titles[at + 1..].any(other => other == title) {
      fail slip("same: the price list has two columns named {title}", line)
    }

    positions.push(at)
  }

  positions
}
