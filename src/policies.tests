const prices = """
  size,family,cpu_cores,memory_gib,disk_mb_s,monthly_price
  c.small,c,2,4,100,30
  m.small,m,2,8,100,35
  m.twin,m,2.0,8,100,35
  m.large,m,8,32,400,140
  """

fn usual() -> Policy {
  Policy {
    headroom: 20,
    tolerance: 0.5,
    min_days: 14,
    min_saving: 25,
    allowed: Frozen.of([true, true, true, true]),
  }
}

// Both servers are on m.small.
fn applied(rows: [Str]) -> Applied {
  price_list = catalog.read_prices(prices)
  servers = catalog.read_servers("server,size\ndb,m.small\nweb,m.small\n", price_list.machines)
  text = "server,sizes,same,headroom,tolerance\n{rows.join("\n")}"
  apply(rules.read(text, price_list), servers, price_list, usual())
}

fn allowed_by(rows: [Str]) -> List<Bool> { applied(rows).policies[0].allowed.value }

test "in each column, the last matching row that isn't blank wins" {
  expect applied(["db,c*,,10,1", "*,,,30,", "d*,,,,0", "d*,,,,"]).policies == [
    Policy {
      ..usual(),
      headroom: 30,
      tolerance: 0,
      allowed: Frozen.of([true, false, false, false]),
    },
    Policy { ..usual(), headroom: 30 },
  ]
}

test "a later row can lift a limit" {
  expect allowed_by(["*,c*,family,,", "db,*,-,,"]) == [true, true, true, true]
}

test "a size has to pass both sizes and same, even if it's the current one" {
  expect allowed_by(["db,*large|c*,,,", "db,,family,,"]) == [false, false, false, true]
}

test "same compares the text of every column that it names" {
  expect allowed_by(["db,,cpu_cores,,"]) == [true, true, false, false]
  expect allowed_by(["db,,family|disk_mb_s,,"]) == [false, true, true, false]
  expect allowed_by(["db,,size,,"]) == [false, true, false, false]
}

test "a row that matches no server is found, and changes nothing" {
  expect applied(["d,c*,size,0,0", "db,,,,", "web-*,c*,size,0,0"])
    == Applied { policies: [usual(), usual()], unused: [0, 2] }
}
