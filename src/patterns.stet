// Patterns for whole names, in which `*` stands for any text and every other character for itself.
import glob

pub type Pattern {
  pub readonly text: Text,
  wildcard: Text?,  // as glob needs it, or none if there's no `*`
}

pub fn Pattern.new(text: Str) -> Pattern {
  escaped = text.replace("\\", "\\\\").replace("?", "\\?")
  Pattern { text, wildcard: if text.has('*') { escaped } else { none } }
}

pub fn Pattern.matches(self, name: Str) -> Bool {
  if @wildcard is some(wildcard) { glob.matches_wildcard(wildcard, name) } else { name == @text }
}

// Each server may have a row of its own, so a plain name is looked up, and not tried on them all.
pub type NameList { pub readonly names: List<Text>, positions: Map<Text, List<Size>> }

pub fn NameList.new(take names: List<Text>) -> NameList {
  var positions = Map<Text, List<Size>>()
  for at, name in names { positions.get_or_insert(name, []).push(at) }
  NameList { names, positions }
}

// Returns the positions of the names that match.
pub fn NameList.matching(self, pattern: Pattern) -> List<Size> {
  if pattern.wildcard is none { return @positions.get(pattern.text) else [] }

  var found = List<Size>()
  for at, name in @names {
    if pattern.matches(name) { found.push(at) }
  }

  found
}
