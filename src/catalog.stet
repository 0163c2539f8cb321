// Reads the price list and the list of servers, which are small CSV files.
import csv
import ./amounts { Amount, Resource, Thousandths }

pub type Money = Decimal(2)
pub type Price = Money where 0 <= it <= 1_000_000_000, "has to be from 0 to 1,000,000,000"

pub data Machine { name: Text, cpu: Amount, memory: Amount, disk: Amount, price: Price }

pub fn Machine.capacity(self, resource: Resource) -> Amount {
  match resource {
    :cpu => @cpu
    :memory => @memory
    :disk => @disk
  }
}

// `current` is the position of its size in the price list.
pub data Server { name: Text, current: Size }

pub data BadList { message: Text }

BadList is Shown {
  fn text(self) -> Text { @message }
}

type Name = Text where not it.is_empty(), "can't be blank"
type Capacity = Thousandths where 0 < it <= 1_000_000, "has to be above 0 and at most 1,000,000"

data PriceRow {
  size: Name,
  cpu_cores: Capacity,
  memory_gib: Capacity,
  disk_mb_s: Capacity,
  monthly_price: Price,
}

data ServerRow { server: Name, size: Name }

PriceRow is csv.Csv
ServerRow is csv.Csv

const trimmed = csv.RecordOptions { trim_cells: true }

pub fn read_prices(text: Str) -> List<Machine> {
  rows = csv.decode<PriceRow>(text, ',', trimmed) catch e { fail BadList { message: "{e}" } }
  refuse_repeats("size", rows.map(row => row.size))
  rows.map(row => Machine {
    name: row.size,
    cpu: i32(row.cpu_cores.units),
    memory: i32(row.memory_gib.units),
    disk: i32(row.disk_mb_s.units),
    price: row.monthly_price,
  })
}

pub fn read_servers(text: Str, machines: [Machine]) -> List<Server> {
  rows = csv.decode<ServerRow>(text, ',', trimmed) catch e { fail BadList { message: "{e}" } }
  refuse_repeats("server", rows.map(row => row.server))
  rows.map(row => Server {
    name: row.server,
    current: machines.find_where(machine => machine.name == row.size)
      else fail BadList { message: "{row.server} has the size {row.size}, which has no price" },
  })
}

fn refuse_repeats(kind: Str, names: [Name]) {
  var seen = Set<Text>()
  for name in names {
    if seen.has(name) {
      fail BadList { message: "the {kind} {name} is listed twice" }
    }

    seen.add(name)
  }
}
