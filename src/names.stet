// Recognizes the names of the listed servers, and other text that's expected, in a few
// instructions.
import masks
import ./catalog { Server }

// What a cell may hold, if it's to be read without the plain reader.
pub const ordinary = ascii_set_where(c => c is ' '..='~' and c != '"' and c != ',')

// An ordinary cell and the byte that ends it, with zeros after them.
pub type PaddedCell = [u8; 32]

// The size of a cell without its ending, or `unusable` if a padded copy can't stand for it.
pub type CellSize = i32 where 0 <= it <= unusable

pub const unusable = 33

pub inline fn padded_cell(cell: [u8], ending: u8) -> (PaddedCell, CellSize) {
  var padded: PaddedCell = [0; 32]
  if cell.size >= 32 { return (padded, unusable) }

  padded[..cell.size].copy_from(cell)
  padded[cell.size] = ending
  (padded, i32(cell.size))
}

// Returns whether the text starts with the cell, and then with this ending.
pub inline fn starts_with(text: [u8], padded: PaddedCell, size: CellSize, ending: u8) -> Bool {
  require text.size > unusable

  masks.bitmask_x32(k => text[k] != padded[k]).trailing_zeros() >= size and text[size] == ending
}

// Leaves `differences` as it is only if the text starts with the cell, ending and all.
pub inline fn compare(text: [u8], padded: PaddedCell, edit differences: [u8; 32]) {
  require text.size >= 32

  for k in 0..32 { differences[k] |= min(text[k] ^ padded[k], padded[k]) }
}

// The lists have an item for each server. Its padded name ends in a comma.
pub type Roster {
  pub readonly positions: Map<List<u8>, u32>,
  pub readonly padded_names: List<PaddedCell>,
  pub readonly name_sizes: List<CellSize>,
}

pub fn Roster.of(servers: [Server]) -> Roster {
  claim result.size() == servers.size

  var roster = Roster { positions: Map(), padded_names: [], name_sizes: [] }
  for position, server in servers {
    name = server.name.bytes
    (padded, size) = padded_cell(name, ',')
    roster.positions[copy name] = u32(position)
    roster.padded_names.push(padded)
    roster.name_sizes.push(
      if name.skip(0, ordinary) == name.size and name == name.trim() { size } else { unusable }
    )
  }

  roster
}

pub fn Roster.size(self) -> Size { @padded_names.size }
