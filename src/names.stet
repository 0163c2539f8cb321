// Recognizes the names of the listed servers, and other text that's expected, in a few
// instructions.
import masks
import ./catalog { Server }

// What a cell may hold, if it's to be read without the plain reader.
pub const ordinary = ascii_set_where(c => c is ' '..='~' and c != '"' and c != ',')

// An ordinary cell and the byte that ends it, with zeros after them.
pub type Pattern = [u8; 32]

// The size of a pattern's cell, or `unusable` if the pattern can't stand for the cell.
pub type CellSize = i32 where 0 <= it <= unusable

pub const unusable = 33

pub inline fn pattern_of(cell: [u8], ending: u8) -> (Pattern, CellSize) {
  var pattern: Pattern = [0; 32]
  if cell.size >= 32 { return (pattern, unusable) }

  pattern[..cell.size].copy_from(cell)
  pattern[cell.size] = ending
  (pattern, i32(cell.size))
}

// Returns whether the text starts with the pattern's cell, and then with this ending.
pub inline fn starts_with(text: [u8], pattern: Pattern, size: CellSize, ending: u8) -> Bool {
  require text.size > unusable

  masks.bitmask_x32(k => text[k] != pattern[k]).trailing_zeros() >= size and text[size] == ending
}

// Leaves `differences` as it is only if the text starts with the pattern, ending and all.
pub inline fn compare(text: [u8], pattern: Pattern, edit differences: [u8; 32]) {
  require text.size >= 32

  for k in 0..32 { differences[k] |= min(text[k] ^ pattern[k], pattern[k]) }
}

// The lists have an item for each server. Its pattern ends in a comma.
pub type Roster {
  pub readonly positions: Map<List<u8>, u32>,
  pub readonly patterns: List<Pattern>,
  pub readonly sizes: List<CellSize>,
}

pub fn Roster.of(servers: [Server]) -> Roster {
  claim result.size() == servers.size

  var roster = Roster { positions: Map(), patterns: [], sizes: [] }
  for position, server in servers {
    name = server.name.bytes
    (pattern, size) = pattern_of(name, ',')
    roster.positions[copy name] = u32(position)
    roster.patterns.push(pattern)
    roster.sizes.push(
      if name.skip(0, ordinary) == name.size and name == name.trim() { size } else { unusable }
    )
  }

  roster
}

pub fn Roster.size(self) -> Size { @patterns.size }
