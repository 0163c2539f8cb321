fn matching(pattern: Str, names: List<Text>) -> List<Size> {
  NameList(names).matching(Pattern(pattern))
}

test "a pattern is for whole names, and only a star is special" {
  names: List<Text> = ["db.1", "dbx1", "old-db.1", "DB.1", "db.10", "db?1", `db\1`, "db[.]1"]
  expect matching("db.1", names) == [0]
  expect matching("db.1*", names) == [0, 4]
  expect matching("*d*-*1", names) == [2]
  expect matching("db?*", names) == [5]
  expect matching(`db\*`, names) == [6]
  expect matching("db[.]*", names) == [7]
  expect matching("", names) == []
}

test "no text serves two parts of a pattern" {
  expect matching("ab*ba", ["aba", "abba"]) == [1]
  expect matching("a*ab*bc*c", ["aabcc", "aabbc", "abbcc", "aabbcc"]) == [3]
}

test "many stars don't make a long name slow" {
  expect matching("{"*a".repeat(200)}*b*", ["a".repeat(5000)]) == []
}

fn plain_matches(pattern: [Char], name: [Char]) -> Bool {
  first = pattern.first() else return name.is_empty()
  if first != '*' {
    return name.first() == first and plain_matches(pattern[1..], name[1..])
  }

  plain_matches(pattern[1..], name) or (not name.is_empty() and plain_matches(pattern, name[1..]))
}

fn texts_up_to(length: Size) -> List<Text> {
  if length == 0 { return [""] }
  var texts: List<Text> = [""]
  for rest in texts_up_to(length - 1) {
    for first in `aé*?\`.chars { texts.push("{first}{rest}") }
  }

  texts
}

test "every short pattern matches what a plain search finds" {
  set_time_limit(120s)
  list = NameList(texts_up_to(4))
  letters = list.names.map(name => name.char_list())
  for at, pattern in list.names {
    expected = List<Size>
      .filled_by(letters.size, name => name)
      .filter(name => plain_matches(letters[at], letters[name]))
    expect list.matching(Pattern(pattern)) == expected
  }
}
