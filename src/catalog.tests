import random

const header = "size,cpu_cores,memory_gib,disk_mb_s,monthly_price\n"

fn price_problem(text: Str) -> Text {
  _ = read_prices(text) catch e { return e.message }
  "none"
}

fn sizes_in(text: Str) -> List<Machine> { read_prices(text).machines }

test "columns are found by name, and others are ignored" {
  text =
    "monthly_price,size,region,disk_mb_s,memory_gib,cpu_cores\r\n7.5, tiny ,eu,10.625,0.5,2\r\n"
  expect sizes_in(text)
    == [Machine { name: "tiny", cpu: 2000, memory: 500, disk: 10_625, price: 7.50 }]
}

test "extra columns are ignored even if they share a name" {
  machines = sizes_in("note,{header.trim()},note\nx,a,1,1,1,1,y\n")
  expect machines == sizes_in("{header}a,1,1,1,1\n")
  expect read_servers("server,tag,tag,size\nweb,x,y,a\n", machines)
    == [Server { name: "web", current: 0 }]
}

// A header and one row, with these columns and some extra ones, in any order.
fn with_extras(take columns: List<(Text, Text)>, seed: Int) -> Text {
  var rng = random.new(seed)
  extras: List<Text> = ["note", " note", "", "Size", "prices"]
  for _ in 0..rng.below(6) { columns.push((extras[rng.below(extras.size)], "9")) }
  rng.shuffle(edit columns)
  "{columns.map(column => column.0).join(",")}\n{columns.map(column => column.1).join(",")}\n"
}

const price_columns: List<(Text, Text)> = [
  ("size", "a"),
  ("cpu_cores", "1"),
  ("memory_gib", "2"),
  ("disk_mb_s", "3"),
  ("monthly_price", "4"),
]

test "no extra columns change what a list says" (seed: u32) {
  machines = sizes_in(with_extras(price_columns, seed))
  expect machines == [Machine { name: "a", cpu: 1000, memory: 2000, disk: 3000, price: 4 }]
  expect read_servers(with_extras([("server", "web"), ("size", "a")], seed), machines)
    == [Server { name: "web", current: 0 }]
}

test "an extra cell may be of any length" {
  expect price_problem("note,{header}{"x".repeat(1 << 20)},a,1,1,1,1") == "none"
}

test "a column that's needed can't be there twice" (seed: u32) {
  (name, _) = each(price_columns)
  expect price_problem(with_extras(price_columns + [("{each("", " ")}{name}", "9")], seed))
    == "two columns are named {name}"
}

test "a price list that's wrong is refused" {
  expect price_problem("{header}a,1,1,1,1\na,2,2,2,2\n") == "the size a is listed twice"
  expect price_problem("{header}a,0,1,1,1\n")
    == "cpu_cores: has to be above 0 and at most 1,000,000, on line 2"
  expect price_problem("{header}a,1,1.0005,1,1\n")
    == "memory_gib: must be a number with at most 3 decimal places, on line 2"
  expect price_problem("{header}a,1,1,1,-1\n")
    == "monthly_price: has to be from 0 to 1,000,000,000, on line 2"
  expect price_problem("{header},1,1,1,1\n") == "size: can't be blank, on line 2"
  expect price_problem("size,cpu_cores\n")
    == "memory_gib: there's no column with this name, on line 1"
  expect price_problem("\n\n") == "size: there's no column with this name, on line 2"
}

test "each server has one size from the price list" {
  machines = sizes_in("{header}a,1,1,1,1\nb,2,2,2,2\n")
  expect read_servers("server,size\nweb,b\ndb,a\n", machines)
    == [Server { name: "web", current: 1 }, Server { name: "db", current: 0 }]
  expect read_servers("server,size\nweb,c\n", machines) fails BadList {
    message: "web has the size c, which has no price",
  }

  expect read_servers("server,size\nweb,a\nweb,b\n", machines) fails BadList {
    message: "the server web is listed twice",
  }
}

test "each size has its own row's cells, without spaces around them" {
  prices =
    read_prices("\u{feff}\n family ,{header}\r\n m\t,a,2.0,1,1,1\n,,,,,\n\n\"c,d\",b,2,1,1,1")
  expect prices.titles
    == ["family", "size", "cpu_cores", "memory_gib", "disk_mb_s", "monthly_price"]
  expect prices.machines.map(machine => machine.name) == ["a", "b"]
  expect prices.cells
    == [["m", "c,d"], ["a", "b"], ["2.0", "2"], ["1", "1"], ["1", "1"], ["1", "1"]]
}

test "a size or a server that's split over two lines is refused" {
  message = "a quote isn't closed, and a row has to be on one line, on line 2"
  expect price_problem("note,{header}\",a,1,1,1,1\n\",b,1,1,1,1\n") == message
  machines = sizes_in("{header}a,1,1,1,1\n")
  expect read_servers("server,size,note\nweb,a,\"\ndb,a,\"\n", machines) fails BadList {
    message: message,
  }
}

test "a split row is named before any other slip, even an earlier one" {
  expect price_problem("{header}a,0,1,1,1\n\"b,1,1,1,1\n")
    == "a quote isn't closed, and a row has to be on one line, on line 3"
}
