// Reads a few hundred lines of samples at once, a column at a time, so that each loop is short and
// the loads can be read side by side in vectors. It only takes lines that are as plain as nearly
// every export's are: in ASCII, with no exponents, and no commas or quotes inside a cell. For any
// other line, `Layout.read_row` decides.
import hint
import masks
import cpu/simd
import cpu/simd512
import ./amounts { Reading, Resource, gap }
import ./catalog { Server }
import ./rows { Layout, Problem }

// Vectors are loaded whole, so this many bytes have to follow the lines. They may be anything.
pub const margin = 128

const window_bytes = 1 << 14
const max_lines = 384
const ordinary = ascii_set_where(c => c is ' '..='~' and c != '"' and c != ',')

type LineCount = Int where 0 <= it <= max_lines

// The first bytes of a cell, to compare with in one instruction. `mask` has a bit for each that
// counts.
type PatternSize = u32 where it < 32
type Pattern { bytes: [u8; 32] = [0; 32], mask: u32 = 0, size: PatternSize = 0 }

// No cell matches this, since its first byte would have to be both a zero and the cell's ending.
const no_pattern = Pattern { mask: 1 }

fn Pattern.of(cell: [u8]) -> Pattern {
  if cell.size > 31 { return no_pattern }

  var pattern = Pattern { mask: (u32(1) << cell.size) - 1, size: u32(cell.size) }
  pattern.bytes[..cell.size].copy_from(cell)
  pattern
}

inline fn Pattern.matches(self, text: [u8], at: Size, ending: u8) -> Bool {
  cell = text[at..at + 32]
  (masks.bitmask_x32(k => cell[k] != @bytes[k]) & @mask) == 0 and cell[@size] == ending
}

// The listed servers, by name.
pub type Roster { positions: Map<List<u8>, u32>, patterns: List<Pattern> }

pub fn Roster.of(servers: [Server]) -> Roster {
  var positions = Map<List<u8>, u32>()
  for position, server in servers { positions[copy server.name.bytes] = u32(position) }
  patterns = servers.map(server => {
    is_plain = server.name.bytes.span(ordinary).size == server.name.size
    if is_plain and server.name == server.name.trim() {
      Pattern.of(server.name)
    } else {
      no_pattern
    }
  })

  Roster { positions, patterns }
}

pub fn Roster.size(self) -> Size { @patterns.size }

// These stand in for a server's position.
const unlisted_server = u32.max_value() - 1
const left_to_plain_reader = u32.max_value()

pub type Scanner {
  pub readonly lines: Int = 0,  // after a failure, the bad line is the last that this counts
  unlisted: Set<Text> = Set(),
  // Servers tend to come in the same order each time, so this has the one that last followed each.
  following: List<u32>,
  previous: u32 = 0,
  // The rest have an item for each line in the window. Offsets count from the window's start.
  starts: [u32; max_lines + 65] = [0; max_lines + 65],
  cursors: [u32; max_lines] = [0; max_lines],
  servers: [u32; max_lines] = [0; max_lines],
  times: [Moment; max_lines] = [Moment.epoch(); max_lines],
  readings: [[Reading; max_lines]; 3] = [[gap; max_lines]; 3],
  is_refused: [Bool; max_lines] = [false; max_lines],
}

pub fn Scanner.new(roster: Roster) -> Scanner {
  count = roster.patterns.size
  Scanner { following: List.filled_by(count, position => u32((position + 1) % count)) }
}

pub fn Scanner.take_unlisted(edit self) -> Set<Text> { replace(edit @unlisted, Set()) }

// Passes each listed server's rows in `text[..size]` to `add`, in order, and fails at a bad line.
pub inline fn Scanner.each_row(
  edit self,
  text: [u8],
  size: Size,
  layout: Layout,
  roster: Roster,
  add: fn(Size, Moment, [Reading; 3]),
) {
  require size + margin <= text.size

  var at: Size = 0
  while at < size {
    var count = @read_window(text[at..min(at + window_bytes, size) + margin], layout, roster)
    var next = at + @starts[count]
    if count == 0 {
      // This line is longer than a window, or has no ending.
      end = at + text[at..size].find_or_end('\n')
      @read_plainly(0, text[at..end], layout, roster)
      (count, next) = (1, min(end + 1, size))
    }

    for line in 0..count {
      if @servers[line] == left_to_plain_reader {
        hint.cold_path()
        @read_plainly(line, text[at + @starts[line]..at + @starts[line + 1] - 1], layout, roster)
      }

      if @servers[line] < unlisted_server {
        add(@servers[line], @times[line], [
          @readings[0][line],
          @readings[1][line],
          @readings[2][line],
        ])
      }
    }

    @lines += count
    at = next
  }
}

fn Scanner.read_plainly(edit self, line: Size, text: [u8], layout: Layout, roster: Roster) {
  @servers[line] = unlisted_server
  cells = text.strip_suffix("\r") else text
  if cells.is_empty() { return }

  row = layout.read_row(cells) catch problem {
    @lines += line + 1
    fail problem
  }

  @times[line] = row.sample.at
  for resource, reading in row.sample.readings() { @readings[resource][line] = reading }
  match roster.positions.get(row.server.bytes) {
    some(position) => @servers[line] = position
    none => @unlisted.add(row.server)
  }
}

// Reads as many of the window's whole lines as there's room for, and returns their number.
fn Scanner.read_window(edit self, window: [u8], layout: Layout, roster: Roster) -> LineCount {
  count = find_lines(window, edit @starts)
  if count == 0 { return 0 }

  @cursors.copy_from(@starts[..max_lines])
  @is_refused.fill(false)
  line_ending: u8 = if window[..@starts[1]].ends_with("\r\n") { '\r' } else { '\n' }
  for position, column in layout.columns {
    ending = if position + 1 < layout.columns.size { ',' } else { line_ending }
    match column {
      :time => @read_times(window, count, ending)
      :server => @read_servers(window, count, ending, roster)
      :load(resource) => @read_loads(window, count, ending, resource)
      :ignored => @skip_cells(window, count, ending)
    }
  }

  @refuse_unfinished(count)
  count
}

// Stores where each line starts, and where the next one would.
simd fn find_lines(window: [u8], edit starts: [u32; max_lines + 65]) -> LineCount {
  require margin <= window.size <= window_bytes + margin

  simd512.enable()
  size = window.size - margin
  var count: Size = 0, at: Size = 0
  while at < size and count < max_lines {
    block = window[at..at + 64]
    var endings = masks.bitmask_x64(k => block[k] == '\n')
    found = endings.count_ones()

    // Few blocks have more than two endings. Storing two regardless saves a mispredicted branch.
    for k in 0..2 {
      starts[count + k + 1] = u32(at + 1 + endings.trailing_zeros())
      endings = masks.clear_first_set_bit(endings)
    }

    if endings != 0 {
      for k in 2..found {
        starts[count + k + 1] = u32(at + 1 + endings.trailing_zeros())
        endings = masks.clear_first_set_bit(endings)
      }
    }

    count += found
    at += 64
  }

  // The last block may reach into the margin.
  while count > max_lines or starts[count] > size { count -= 1 }
  count
}

// A line is finished if no more than the LF of a CR LF is left of it.
simd fn Scanner.refuse_unfinished(edit self, count: LineCount) {
  for line in 0..count {
    is_left = @is_refused[line] | (Int(@cursors[line]) + 1 < @starts[line + 1])
    @servers[line] = if is_left { left_to_plain_reader } else { @servers[line] }
  }
}

// Rows of one instant tend to come together, so a time is only parsed when its text changes.
simd fn Scanner.read_times(edit self, window: [u8], count: LineCount, ending: u8) {
  var pattern = no_pattern, time = Moment.epoch(), line: Size = 0
  while line < count {
    while line < count and pattern.matches(window, @cursors[line], ending) {
      @times[line] = time
      @cursors[line] += pattern.size + 1
      line += 1
    }

    if line == count { break }
    from = @cursors[line]
    if @take_cell(window, line) is some(cell) and rows.parse_time(cell) is some(parsed) {
      (pattern, time) = (Pattern.of(window[from..@cursors[line]]), parsed)
      @times[line] = time
      @take_ending(window, line, ending)
    } else {
      @refuse(line)
    }

    line += 1
  }
}

simd fn Scanner.read_servers(
  edit self,
  window: [u8],
  count: LineCount,
  ending: u8,
  roster: Roster,
) {
  var line: Size = 0
  while line < count {
    var previous = @previous
    while line < count and previous < @following.size {
      expected = @following[previous]
      pattern = roster.patterns[expected]
      if not pattern.matches(window, @cursors[line], ending) { break }
      (@servers[line], previous) = (expected, expected)
      @cursors[line] += pattern.size + 1
      line += 1
    }

    @previous = previous
    if line == count { break }
    @look_up_server(window, line, ending, roster)
    line += 1
  }
}

inline fn Scanner.look_up_server(edit self, window: [u8], line: Size, ending: u8, roster: Roster) {
  // If one server's row is missing, the order hasn't changed.
  if @following.get(@previous) is some(missing) {
    expected = @following[missing]
    if roster.patterns[expected].matches(window, @cursors[line], ending) {
      (@servers[line], @previous) = (expected, expected)
      @cursors[line] += roster.patterns[expected].size + 1
      return
    }
  }

  name = (@take_cell(window, line) else return).trim()
  if roster.positions.get(name) is some(position) {
    (@servers[line], @following[@previous], @previous) = (position, position, position)
  } else if name.utf8() is some(text) and @unlisted.has(text) {
    @servers[line] = unlisted_server
  } else {
    // The plain reader notes the new names, so that they're in the order of their lines.
    return @refuse(line)
  }

  @take_ending(window, line, ending)
}

fn Scanner.skip_cells(edit self, window: [u8], count: LineCount, ending: u8) {
  for line in 0..count {
    if @take_cell(window, line) is not none { @take_ending(window, line, ending) }
  }
}

// Reads 16 cells at a time, if they're blank, or have up to four digits and three decimal places.
// Each lane holds four bytes of its cell, with the first one lowest.
simd fn Scanner.read_loads(
  edit self,
  window: [u8],
  count: LineCount,
  ending: u8,
  resource: Resource,
) {
  require margin <= window.size <= window_bytes + margin

  simd512.enable()
  simd.enable_gathers()
  var others = [u16(0); max_lines / 16]
  last = u32(window.size - 16)
  for group in 0..count.ceil_div(16) {
    first = group * 16
    var starts = [u32(0); 16], heads = [u32(0); 16], points = [u32(0); 16], tails = [u32(0); 16]
    var ends = [u32(0); 16], endings = [u32(0); 16]

    // The lanes past the last line have stale cursors.
    for k in 0..16 { starts[k] = min(@cursors[first + k], last) }
    for k in 0..16 { heads[k] = window.load_le32(starts[k]) ^ zeros }
    for k in 0..16 { points[k] = starts[k] + digit_bits(heads[k]) / 8 }
    for k in 0..16 { tails[k] = window.load_le32(points[k]) ^ zeros }
    for k in 0..16 {
      whole_bits = digit_bits(heads[k])
      has_point = (whole_bits > 0) & ((tails[k] & 0xff) == ('.' ^ '0'))
      fraction = tails[k] & 0xffff_ff00
      fraction_bits = if has_point { digit_bits(fraction) } else { 0 }
      thousandths = number(heads[k] <<% ((32 - whole_bits) & 31)) * 1000
        + if has_point {
          number(fraction & (0xffff_ffff >> ((32 - fraction_bits) & 31)))
        } else {
          0
        }

      @readings[Int(resource)][first + k] = if whole_bits == 0 { gap } else { i32(thousandths) }
      ends[k] = points[k] + fraction_bits / 8
    }

    for k in 0..16 { endings[k] = window.load_le32(ends[k]) & 0xff }
    for k in 0..16 {
      @cursors[first + k] = if endings[k] == ending { ends[k] + 1 } else { starts[k] }
    }

    others[group] = masks.bitmask_x16(k => endings[k] != ending)
  }

  for group in 0..count.ceil_div(16) {
    var lanes = u64(others[group])
    while lanes != 0 {
      line = group * 16 + masks.first_set_bit(lanes)
      if line < count { @read_load(window, line, ending, resource) }
      lanes = masks.clear_first_set_bit(lanes)
    }
  }
}

const zeros: u32 = 0x3030_3030

// Returns how many bits the leading digits take, in four bytes that have had `zeros` taken off.
inline fn digit_bits(bytes: u32) -> u32 {
  u32((((bytes +% 0x7676_7676) | bytes) & 0x8080_8080).trailing_zeros()) & 56
}

// Returns the number that four digits spell. Each product adds up two neighbors.
inline fn number(digits: u32) -> u32 {
  pairs = ((digits *% (10 * 0x100 + 1)) >> 8) & 0x00ff_00ff
  (pairs *% (100 * 0x1_0000 + 1)) >> 16
}

inline fn Scanner.read_load(edit self, window: [u8], line: Size, ending: u8, resource: Resource) {
  cell = @take_cell(window, line) else return
  var at: Size = 0, reading: Reading = gap
  if not rows.is_gap(cell) {
    if not cell[0].is_digit() { return @refuse(line) }
    reading = amounts.take_decimal(cell, edit at) else return @refuse(line)
    if at < cell.size { return @refuse(line) }
  }

  @readings[Int(resource)][line] = reading
  @take_ending(window, line, ending)
}

// Returns the line's next cell without any quotes around it, or none if the line is refused.
inline fn Scanner.take_cell(edit self, window: [u8], line: Size) -> [u8]? {
  if @is_refused[line] { return none }

  quotes = Int(window[@cursors[line]] == '"')
  from = @cursors[line] + quotes
  end = window.skip(from, ordinary)
  if quotes == 1 and window[end] != '"' {
    @refuse(line)
    return none
  }

  @cursors[line] = u32(end + quotes)
  window[from..end]
}

// A line's last cell may have either ending, whichever was expected.
inline fn Scanner.take_ending(edit self, window: [u8], line: Size, ending: u8) {
  found = window[@cursors[line]]
  if found == ending or (ending != ',' and found is '\r' | '\n') {
    @cursors[line] += 1
  } else {
    @refuse(line)
  }
}

inline fn Scanner.refuse(edit self, line: Size) { @is_refused[line] = true }
