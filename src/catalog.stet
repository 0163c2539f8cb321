// Reads the price list and the list of servers.
import csv
import ./amounts { Amount, Resource, Thousandths }
import ./list_reader { BadList, ListReader, trimmed }

pub type Money = Decimal(2)
pub type Price = Money where 0 <= it <= 1_000_000_000, "has to be from 0 to 1,000,000,000"

// Only `read_prices` makes one, and it takes a size and its cells from the same row.
pub type PriceList {
  pub readonly machines: List<Machine>,
  pub readonly titles: List<Text>,  // of all its columns, including the extra ones
  // For each title, each size's text. `same` goes through a whole column for each server, which
  // takes twice as long on a long list if each size keeps its own cells.
  pub readonly cells: List<List<Text>>,
}
  claim @cells.size == @titles.size and every column in @cells { column.size == @machines.size }

pub data Machine { name: Text, cpu: Amount, memory: Amount, disk: Amount, price: Price }

pub fn Machine.capacity(self, resource: Resource) -> Amount {
  match resource {
    :cpu => @cpu
    :memory => @memory
    :disk => @disk
  }
}

// `current` is the position of its size in the price list.
pub data Server { name: Text, current: Size }

pub type Name = Text where not it.is_empty(), "can't be blank"
type Capacity = Thousandths where 0 < it <= 1_000_000, "has to be above 0 and at most 1,000,000"

data PriceRow {
  size: Name,
  cpu_cores: Capacity,
  memory_gib: Capacity,
  disk_mb_s: Capacity,
  monthly_price: Price,
}

data ServerRow { server: Name, size: Name }

PriceRow is csv.Csv
ServerRow is csv.Csv

pub fn read_prices(text: Str) -> PriceList {
  var reader = ListReader(text), machines = List<Machine>()
  reader.check_columns<PriceRow>()
  titles = reader.titles.map(title => copy trimmed(title))
  var cells = List.filled(titles.size, List<Text>())
  while reader.next() {
    if reader.is_empty_row() { continue }
    row = reader.decode<PriceRow>()
    machines.push(Machine {
      name: row.size,
      cpu: i32(row.cpu_cores.units),
      memory: i32(row.memory_gib.units),
      disk: i32(row.disk_mb_s.units),
      price: row.monthly_price,
    })

    for at, edit column in cells { column.push(reader.cell(at)) }
  }

  refuse_repeats("size", machines.map(machine => machine.name))
  PriceList { machines, titles, cells }
}

pub fn read_servers(text: Str, machines: [Machine]) -> List<Server> {
  var reader = ListReader(text), rows = List<ServerRow>()
  reader.check_columns<ServerRow>()
  while reader.next() {
    if not reader.is_empty_row() { rows.push(reader.decode<ServerRow>()) }
  }

  refuse_repeats("server", rows.map(row => row.server))
  rows.map(row => Server {
    name: row.server,
    current: machines.find_where(machine => machine.name == row.size)
      else fail BadList { message: "{row.server} has the size {row.size}, which has no price" },
  })
}

fn refuse_repeats(kind: Str, names: [Text]) {
  var seen = Set<Text>()
  for name in names {
    if seen.has(name) {
      fail BadList { message: "the {kind} {name} is listed twice" }
    }

    seen.add(name)
  }
}
