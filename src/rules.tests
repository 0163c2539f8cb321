const prices = """
  size,family,cpu_cores,memory_gib,disk_mb_s,monthly_price,tag, tag,
  c.small,c,2,4,100,30,,,
  m.small,m,2,8,100,35,,,
  m.large,m,8,32,400,140,,,
  """

fn rules_in(text: Str) -> List<Rule> { read(text, catalog.read_prices(prices)) }

fn problem_in(text: Str) -> Text {
  _ = rules_in(text) catch e { return e.message }
  "none"
}

test "columns may be in any order, and spaces don't count" {
  [rule] = rules_in(
    "\u{feff}note, tolerance ,same,sizes, server ,headroom\r\n\r\n"
      + "\"a, b\", 0.25 , family | size ,c* |\tm.large, db-* , 50"
  ) else panic("there's one row")
  expect (rule.line, rule.server.text) == (3, "db-*")
  expect rule.cells
    == Cells { sizes: [true, false, true], same: [1, 0], headroom: 50, tolerance: 0.25 }
}

test "only the server is required" {
  expect rules_in("server").is_empty()
  expect rules_in("server\ndb\n")[0].cells == Cells {}
  expect rules_in("server,sizes,same,headroom,tolerance\ndb, ,\"\",\t, \n")[0].cells == Cells {}
}

test "a dash names no column, which isn't the same as a blank" {
  expect rules_in("server,same\ndb, - \n")[0].cells == Cells { same: [] }
}

const unknown = "isn't one of server, sizes, same, headroom, tolerance, note"

test "a header that's wrong is refused" {
  expect problem_in("server,headrom\ndb,50\n") == "the column \"headrom\" {unknown}, on line 1"
  expect problem_in("\nserver,\n") == "the column \"\" {unknown}, on line 2"
  expect problem_in("note,server, note\n") == "two columns are named note, on line 1"
  expect problem_in(each("", "sizes\n*\n")) == "there's no column named server, on line 1"
}

const bad_rows: List<(Text, Text)> = [
  (" ,,,,", "server: can't be blank"),
  ("gone,m.*|r.*,,,", `sizes: "r.*" matches no size`),
  ("db,small,,,", `sizes: "small" matches no size`),
  ("db,m.*|,,,", `sizes: "" matches no size`),
  ("db,-,,,", `sizes: "-" matches no size`),
  ("db,,chip,,", "same: the price list has no column named chip"),
  ("db,,-|family,,", "same: the price list has no column named -"),
  ("db,,family|tag,,", "same: the price list has two columns named tag"),
  ("db,,family|,,", "same: a column's name can't be blank"),
  ("db,,,-1,", `headroom: "-1" has to be a whole number from 0 to 1,000,000`),
  ("db,,,2.5,", `headroom: "2.5" has to be a whole number from 0 to 1,000,000`),
  ("db,,,,100.01", `tolerance: "100.01" has to be from 0 to 100, with at most 2 decimal places`),
  ("db,,,,5%", `tolerance: "5%" has to be from 0 to 100, with at most 2 decimal places`),
]

test "a row that's wrong is refused with its line, even if it's overridden" {
  (row, problem) = each(bad_rows)
  expect problem_in("server,sizes,same,headroom,tolerance\n\n{row}\n*,*,-,0,0\n")
    == "{problem}, on line 3"
}

test "a row with a cell too few or too many is refused" {
  expect problem_in("server,headroom\n{each("db", "db,1,5")}\n").contains("line 2")
}

test "a rule that's split over two lines is refused" {
  expect problem_in("server,note\ndb,\"\nweb,\"\n")
    == "a quote isn't closed, and a row has to be on one line, on line 2"
}
