// Reads a few hundred lines of samples at once, a column at a time, so that each loop is short and
// can take a group of lines side by side. It only takes lines that are as plain as nearly every
// export's are: in ASCII, with no exponents, and no commas or quotes inside a cell. For any other
// line, `Layout.read_row` decides.
import masks
import cpu/simd
import cpu/simd512
import ./amounts { Value, Resource, blank }
import ./history { Sample }
import ./names { CellSize, PaddedCell, Roster, ordinary, unusable }
import ./rows { Layout }

// How much text is read at once, which stays in the nearest cache.
const window_bytes = 1 << 14

// A window is always as large as this, so that no offset into it needs testing. So this many bytes
// have to follow the lines. They may be anything.
pub const margin = window_bytes + 256

pub const group_size = 16
const pair_size = 2 * group_size  // Two groups' loads are read together, to overlap their waits.
const max_groups = 24
const max_lines = max_groups * group_size

type LineCount = Int where 0 <= it <= max_lines
type Offset = i32 where 0 <= it <= window_bytes + 128

// Stands in for a server's position, on a line that's blank or whose server isn't listed.
pub const no_server = u32.max_value()

// The rows of some lines, with an item for each line, and room to load a vector from the last.
pub data Batch {
  size: LineCount = 0,
  servers: [u32; batch_room] = [0; batch_room],
  times: [Moment; batch_room] = [Moment.epoch(); batch_room],
  values: [[Value; batch_room]; 3] = [[blank; batch_room]; 3],
}

const batch_room = max_lines + group_size

// One server's rows, in a range of lines.
pub spec fn Batch.samples_of(self, server: Int, from: Int, to: Int) -> [Sample] {
  require 0 <= from, to <= batch_room
  decreases to - from

  if to <= from { return [] }
  line = to - 1
  sample = Sample.of(@times[line], @values_on(line))
  @samples_of(server, from, line)
    + if @servers[line] == server and server != no_server { [sample] } else { [] }
}

pub proof fn lines_follow(batch: Batch, server: Int, from: Int, middle: Int, to: Int) {
  require 0 <= from <= middle <= to <= batch_room
  claim batch.samples_of(server, from, to)
    == batch.samples_of(server, from, middle) + batch.samples_of(server, middle, to)
}

pub inline fn Batch.values_on(self, line: Size) -> [Value; 3] {
  require line < batch_room

  [@values[0][line], @values[1][line], @values[2][line]]
}

// Passes on the listed servers' rows.
pub inline fn Batch.each_row(self, add: fn(Size, Moment, [Value; 3])) {
  for line in 0..@size {
    if @servers[line] != no_server { add(@servers[line], @times[line], @values_on(line)) }
  }
}

// The time that was parsed last.
type KnownTime {
  padded: PaddedCell = [0; 32],
  size: CellSize = unusable,
  time: Moment = Moment.epoch(),
}

pub type Scanner {
  pub readonly lines: Int = 0,  // after a failure, the bad line is the last that this counts
  unlisted: Set<Text> = Set(),
  // Servers tend to come in the same order each time, so this has the one that last followed each.
  following: List<u32>,
  previous: u32 = 0,
  latest: KnownTime = KnownTime {},
  batch: Batch = Batch {},
  starts: [Offset; max_lines + 65] = [0; max_lines + 65],
  cursors: [Offset; max_lines] = [0; max_lines],
  refused: [u16; max_groups] = [0; max_groups],  // a bit for each line that's left to `read_row`
}

pub fn Scanner.new(roster: Roster) -> Scanner {
  count = roster.size()
  Scanner {
    following: List.filled_by(
      count,
      position => u32(if position + 1 < count { position + 1 } else { 0 }),
    ),
  }
}

pub fn Scanner.take_unlisted(edit self) -> Set<Text> { replace(edit @unlisted, Set()) }

// Passes all the rows of `text[..size]` to `add`, in order, and fails at a bad line, or one
// with no ending.
pub inline fn Scanner.each_batch(
  edit self,
  text: [u8],
  size: Size,
  layout: Layout,
  roster: Roster,
  add: fn(Batch),
) {
  require size + margin <= text.size

  var at: Size = 0
  while at < size {
    at += @read_batch(text[at..], size - at, layout, roster)
    add(@batch)
  }
}

// Returns how many bytes it read.
fn Scanner.read_batch(edit self, text: [u8], size: Size, layout: Layout, roster: Roster) -> Size {
  require 0 < size, size + margin <= text.size
  claim if succeeds { result > 0 }

  @read_window(text[..margin], min(size, window_bytes), layout, roster)
  var taken: Size = @starts[@batch.size]
  if taken == 0 {
    // This line is longer than a window, or has no ending.
    end = text[..size].find('\n') else {
      @lines += 1
      fail rows.Problem.no_ending
    }

    @read_plainly(0, text[..end], layout, roster)
    (@batch.size, taken) = (1, end + 1)
  } else if @refused.any(lanes => lanes != 0) {
    for line in 0..@batch.size {
      if @is_refused(line) {
        @read_plainly(line, text[@starts[line]..@starts[line + 1] - 1], layout, roster)
      }
    }
  }

  @lines += @batch.size
  taken
}

fn Scanner.read_plainly(edit self, line: Size, text: [u8], layout: Layout, roster: Roster) {
  @batch.servers[line] = no_server
  cells = text.strip_suffix("\r") else text
  if cells.is_empty() { return }

  row = layout.read_row(cells) catch problem {
    @lines += line + 1
    fail problem
  }

  @batch.times[line] = row.sample.at
  for resource, value in row.sample.values() { @batch.values[resource][line] = value }
  match roster.positions.get(row.server.bytes) {
    some(position) => @batch.servers[line] = position
    none => @unlisted.add(row.server)
  }
}

// Reads some of the whole lines in `window[..size]`, if there are any.
fn Scanner.read_window(edit self, window: [u8], size: Size, layout: Layout, roster: Roster) {
  require window.size == margin, size <= window_bytes

  found = find_lines(window, size, edit @starts)
  count = if found > pair_size { found.round_down(pair_size) } else { found }
  @batch.size = count
  if count == 0 { return }

  // The spare lanes of a short batch read the first line again.
  @cursors[..count].copy_from(@starts[..count])
  @cursors[count..count.round_up(pair_size)].fill(0)
  @refused.fill(0)

  line_ending: u8 = if window[..@starts[1]].ends_with("\r\n") { '\r' } else { '\n' }
  for position, field in layout.fields {
    ending = if position + 1 < layout.fields.size { ',' } else { line_ending }
    match field {
      :time => @read_times(window, ending)
      :server => @read_names(window, ending, roster)
      :load(resource) => @read_loads(window, ending, resource)
      :ignored => @skip_cells(window, ending)
    }
  }

  @refuse_unfinished()
}

// Stores where each line starts, and where the next one would.
simd fn find_lines(window: [u8], size: Size, edit starts: [Offset; max_lines + 65]) -> LineCount {
  require window.size == margin, size <= window_bytes

  simd512.enable()
  var count: Size = 0, at: Size = 0
  while at < size and count < max_lines {
    block = window[at..at + 64]
    var endings = masks.bitmask_x64(k => block[k] == '\n')
    found = endings.count_ones()

    // Few blocks have more than two endings. Storing two regardless saves a mispredicted branch.
    for k in 0..2 {
      starts[count + k + 1] = i32(at + 1 + endings.trailing_zeros())
      endings = masks.clear_first_set_bit(endings)
    }

    if endings != 0 {
      for k in 2..found {
        starts[count + k + 1] = i32(at + 1 + endings.trailing_zeros())
        endings = masks.clear_first_set_bit(endings)
      }
    }

    count += found
    at += 64
  }

  // The last block may reach into the margin.
  while count > max_lines or starts[count] > size { count -= 1 }
  count
}

// A line is finished if no more than the LF of a CR LF is left of it.
simd fn Scanner.refuse_unfinished(edit self) {
  simd512.enable()
  for group in 0..@groups() {
    first = group * group_size
    @refused[group] |= masks.bitmask_x16(k => @cursors[first + k] + 1 < @starts[first + k + 1])
  }
}

// Rows of one instant tend to come together, so a time is only parsed when its text changes.
simd fn Scanner.read_times(edit self, window: [u8], ending: u8) {
  require window.size == margin

  simd512.enable()
  var padded = @latest.padded, size = @latest.size, time = @latest.time
  if padded.get(size) != ending { size = unusable }
  for group in 0..@groups() {
    first = group * group_size
    var differences = [u8(0); 32]
    for k in 0..group_size {
      names.compare(window[@cursors[first + k]..], padded, edit differences)
    }

    if size != unusable and masks.bitmask_x32(k => differences[k] != 0) == 0 {
      for k in 0..group_size { @batch.times[first + k] = time }
      for k in 0..group_size { @cursors[first + k] += size + 1 }
      continue
    }

    for line in first..min(first + group_size, @batch.size) {
      from = @cursors[line]
      if names.starts_with(window[from..], padded, size, ending) {
        @cursors[line] += size + 1
      } else if @take_cell(window, line) is some(cell) and rows.parse_time(cell) is some(parsed) {
        (padded, size) = names.padded_cell(window[from..@cursors[line]], ending)
        time = parsed
        @take_ending(window, line, ending)
      } else {
        @refuse(line)
      }

      @batch.times[line] = time
    }
  }

  @latest = KnownTime { padded, size, time }
}

simd fn Scanner.read_names(edit self, window: [u8], ending: u8, roster: Roster) {
  require window.size == margin

  simd512.enable()
  for group in 0..@groups() {
    first = group * group_size
    if ending == ',' and @take_names_as_listed(window, group, roster) { continue }

    var line = first
    end = min(first + group_size, @batch.size)
    while line < end {
      // Nothing in this loop waits for the text to be compared.
      var previous = @previous
      while line < end and previous < @following.size {
        expected = @following[previous]
        if not @take_name(window, line, ending, roster, expected) { break }
        (previous, line) = (expected, line + 1)
      }

      @previous = previous
      if line < end { @look_up_name(window, line, ending, roster) }
      line += 1
    }
  }
}

// Takes a whole group's names, if they come one after another in the list of servers.
inline fn Scanner.take_names_as_listed(
  edit self,
  window: [u8],
  group: Size,
  roster: Roster,
) -> Bool {
  first = group * group_size
  expected = @following.get(@previous) else return false
  if first + group_size > @batch.size or expected + group_size > roster.size() { return false }

  padded_names = roster.padded_names[expected..][..group_size]
  sizes = roster.name_sizes[expected..][..group_size]
  var differences = [u8(0); 32]
  for k in 0..group_size {
    names.compare(window[@cursors[first + k]..], padded_names[k], edit differences)
  }

  if masks.bitmask_x32(k => differences[k] != 0) != 0 { return false }
  if masks.bitmask_x16(k => sizes[k] == unusable) != 0 { return false }

  for k in 0..group_size { @batch.servers[first + k] = expected + u32(k) }
  for k in 0..group_size { @cursors[first + k] += sizes[k] + 1 }
  @previous = expected + (group_size - 1)
  true
}

inline fn Scanner.take_name(
  edit self,
  window: [u8],
  line: Size,
  ending: u8,
  roster: Roster,
  expected: u32,
) -> Bool {
  size = roster.name_sizes[expected]
  if not names.starts_with(window[@cursors[line]..], roster.padded_names[expected], size, ending) {
    return false
  }

  @batch.servers[line] = expected
  @cursors[line] += size + 1
  true
}

inline fn Scanner.look_up_name(edit self, window: [u8], line: Size, ending: u8, roster: Roster) {
  // If one server's row is missing, the order hasn't changed.
  if @following.get(@previous) is some(missing) {
    next = @following[missing]
    if @take_name(window, line, ending, roster, next) {
      @previous = next
      return
    }
  }

  name = (@take_cell(window, line) else return).trim()
  if roster.positions.get(name) is some(position) {
    (@batch.servers[line], @following[@previous], @previous) = (position, position, position)
  } else if name.utf8() is some(text) and @unlisted.has(text) {
    @batch.servers[line] = no_server
  } else {
    // The plain reader notes the new names, so that they're in the order of their lines.
    return @refuse(line)
  }

  @take_ending(window, line, ending)
}

fn Scanner.skip_cells(edit self, window: [u8], ending: u8) {
  for line in 0..@batch.size {
    if @take_cell(window, line) is not none { @take_ending(window, line, ending) }
  }
}

// Reads a pair of groups' cells side by side, if they're blank, or have up to four digits and three
// decimal places. Each lane holds four bytes of its cell, with the first one lowest.
simd fn Scanner.read_loads(edit self, window: [u8], ending: u8, resource: Resource) {
  require window.size == margin

  simd512.enable()
  simd.enable_gathers()
  pairs = (@groups() + 1) / 2
  var others = [u32(0); max_groups / 2], has_thousands = false
  for pair in 0..pairs {
    first = pair * pair_size
    var cursors: [Offset; pair_size] = [0; pair_size], points = [i32(0); pair_size]
    var heads = [u32(0); pair_size], whole_bits = [u32(0); pair_size]
    var after_whole = [u32(0); pair_size], after_point = [u32(0); pair_size]
    for k in 0..pair_size { cursors[k] = @cursors[first + k] }
    for k in 0..pair_size { heads[k] = window.load_le32(cursors[k]) ^ zeros }
    for k in 0..pair_size {
      whole_bits[k] = digit_bits(heads[k])
      points[k] = cursors[k] + i32(whole_bits[k] / 8)
    }

    for k in 0..pair_size { after_point[k] = window[1..].load_le32(points[k]) ^ zeros }

    // Only four digits leave the point out of the head. Sticking to one way saves mispredictions.
    has_thousands = has_thousands or masks.bitmask_x32(k => whole_bits[k] == 32) != 0
    if has_thousands {
      for k in 0..pair_size { after_whole[k] = window.load_le32(points[k]) ^ zeros }
    } else {
      for k in 0..pair_size { after_whole[k] = heads[k] >> (whole_bits[k] & 31) }
    }

    var values: [Value; pair_size] = [0; pair_size]
    for k in 0..pair_size {
      is_blank = whole_bits[k] == 0
      has_point = (if is_blank { 0 } else { after_whole[k] & 0xff }) == ('.' ^ '0')
      tail = if has_point { after_point[k] } else { after_whole[k] }

      // Four digits count as none. The cell's ending is then a digit, so it's left for later.
      fraction_bits = if has_point { digit_bits(after_point[k]) & 31 } else { 0 }
      whole = number(heads[k] <<% ((0 -% whole_bits[k]) & 31))
      fraction = number((tail <<% 8) & ~(0xffff_ff00 <<% fraction_bits))
      values[k] = if is_blank { blank } else { i32(whole * 1000 + fraction) }
      end = points[k] + i32(fraction_bits / 8) + if has_point { 2 } else { 1 }
      is_ended = ((tail >> fraction_bits) & 0xff) == (u32(ending) ^ '0')
      cursors[k] = if is_ended and end <= window_bytes { end } else { cursors[k] }
    }

    others[pair] = masks.bitmask_x32(k => cursors[k] == @cursors[first + k])
    for k in 0..pair_size { @cursors[first + k] = cursors[k] }
    for k in 0..pair_size { @batch.values[Int(resource)][first + k] = values[k] }
  }

  for pair in 0..pairs {
    var lanes = u64(others[pair])
    while lanes != 0 {
      line = pair * pair_size + masks.first_set_bit(lanes)
      if line < @batch.size { @read_load(window, line, ending, resource) }
      lanes = masks.clear_first_set_bit(lanes)
    }
  }
}

const zeros: u32 = 0x3030_3030

// Returns how many bits the leading digits take, in four bytes that have had `zeros` taken off.
inline fn digit_bits(bytes: u32) -> u32 {
  u32((((bytes +% 0x7676_7676) | bytes) & 0x8080_8080).trailing_zeros()) & 56
}

// Returns the number that four digits spell. Each product adds up two neighbors.
inline fn number(digits: u32) -> u32 {
  pairs = ((digits *% (10 * 0x100 + 1)) >> 8) & 0x00ff_00ff
  (pairs *% (100 * 0x1_0000 + 1)) >> 16
}

inline fn Scanner.read_load(edit self, window: [u8], line: Size, ending: u8, resource: Resource) {
  var at: Size = @cursors[line], value: Value = blank
  if window[at].is_digit() {
    value = amounts.take_decimal(window, edit at) else return @refuse(line)
    @cursors[line] = i32(at)
  } else {
    cell = @take_cell(window, line) else return
    if rows.parse_no_load(cell) is some(no_load) {
      value = no_load
    } else {
      var taken: Size = 0
      value = amounts.take_decimal(cell, edit taken) else return @refuse(line)
      if not cell[0].is_digit() or taken < cell.size { return @refuse(line) }
    }
  }

  @batch.values[Int(resource)][line] = value
  @take_ending(window, line, ending)
}

// Returns the line's next cell without any quotes around it, or none if the line is refused.
inline fn Scanner.take_cell(edit self, window: [u8], line: Size) -> [u8]? {
  if @is_refused(line) { return none }

  quotes = Int(window[@cursors[line]] == '"')
  from = @cursors[line] + quotes
  end = window.skip(from, ordinary)
  if quotes == 1 and window[end] != '"' {
    @refuse(line)
    return none
  }

  @cursors[line] = i32(end + quotes)
  window[from..end]
}

// A line's last cell may have either ending, whichever was expected.
inline fn Scanner.take_ending(edit self, window: [u8], line: Size, ending: u8) {
  found = window[@cursors[line]]
  if found == ending or (ending != ',' and found is '\r' | '\n') {
    @cursors[line] += 1
  } else {
    @refuse(line)
  }
}

inline fn Scanner.groups(self) -> Int { (@batch.size + (group_size - 1)) / group_size }

inline fn Scanner.refuse(edit self, line: Size) {
  @refused[line / group_size] |= u16(1) << (line % group_size)
}

inline fn Scanner.is_refused(self, line: Size) -> Bool {
  ((@refused[line / group_size] >> (line % group_size)) & 1) == 1
}
