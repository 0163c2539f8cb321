// Patterns for whole names, in which `*` stands for any text and every other character for itself.

pub type Pattern {
  pub readonly text: Text,
  parts: List<Text>,  // before, between and after the stars
} where parts.size > 0

pub fn Pattern.new(text: Str) -> Pattern {
  Pattern { text, parts: text.split('*').map(part => copy part) }
}

fn Pattern.is_plain(self) -> Bool { @parts.size == 1 }

// Most names are ruled out by their start or their end, which is quick.
pub fn Pattern.matches(self, name: Str) -> Bool {
  if @is_plain() { return name == @text }

  start = name.bytes.strip_suffix(@parts[@parts.size - 1]) else return false
  var rest = start.strip_prefix(@parts[0]) else return false
  for part in @parts[1..@parts.size - 1] {
    at = rest.find_bytes(part) else return false
    rest = rest[at + part.size..]
  }

  true
}

// Each server may have a row of its own, so a plain name is looked up, and not tried on them all.
pub type NameList { pub readonly names: List<Text>, positions: Map<Text, List<Size>> }
  claim are_positions_in(@positions, @names)

spec fn are_positions_in(positions: Map<Text, List<Size>>, names: [Text]) -> Bool {
  every at, name in names { positions.get(name) is some(found) and found.has(at) }
    and every name, found in positions {
      every at in found { at < names.size and names[at] == name }
    }
}

pub fn NameList.new(take names: List<Text>) -> NameList {
  claim result.names == names

  var positions = Map<Text, List<Size>>()
  for at, name in names {
    invariant are_positions_in(positions, names[..at])

    positions.get_or_insert(name, []).push(at)
  }

  NameList { names, positions }
}

// Returns the positions of the names that match.
pub fn NameList.matching(self, pattern: Pattern) -> List<Size> {
  claim every at in result { at < @names.size }
  claim every at, name in @names { result.has(at) == pattern.matches(name) }

  if pattern.is_plain() { return @positions.get(pattern.text) else [] }

  var found = List<Size>()
  for at, name in @names {
    if pattern.matches(name) { found.push(at) }
  }

  found
}
