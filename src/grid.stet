// Tallies rows as they arrive, if most servers are sampled at the same instants and those come in
// order. That's the usual case, and it's faster than a recorder's way, since an instant's rows are
// stored side by side, and its time is only looked at once.
import masks
import cpu/simd512
import ./amounts { Reading, Resource, gap }
import ./columns { Loads, lanes, run_size }
import ./draft { Coverage, Draft }
import ./history { Interval, day_of }
import ./model { plan_for }
import ./overload { Run }
import ./recorder { Method, Stretch }
import ./scanner { Batch }

pub type Grid {
  width: Size,  // the room for one resource's readings at one instant
  // The instants that haven't been tallied, which are all of one day.
  times: List<Moment> = [],
  cells: List<Reading>,  // for each of those, each resource and each server
  stretches: List<Stretch>,
  run: Run = Run.new(),
  // These count from the start.
  instants: Int = 0,
  rows: Int = 0,
}

pub fn Grid.new(servers: Size) -> Grid {
  // A vector may start at the last server. An odd number of them spreads a column over the cache.
  width = ((servers.ceil_div(lanes) + 1) | 1) * lanes
  var cells = List<Reading>()
  cells.reserve_exact(run_size * 3 * width)
  Grid { width, cells, stretches: List.filled(servers, Stretch {}) }
}

// Returns how many of the lines it took. If that's not all, the rest don't suit a grid.
pub simd fn Grid.add(edit self, batch: Batch, method: Method) -> Size {
  simd512.enable()
  var line: Size = 0
  while line < batch.size {
    if batch.servers[line] == scanner.no_server {
      line += 1
      continue
    }

    at = batch.times[line]
    if @times.last() != at and not @start_instant(at, method) { return line }
    line = @add_instant(batch, line)
  }

  line
}

// Stores rows from this line on, for as long as they have its time, and returns where they end.
// Taking the greater of two loads merges a repeat, and any load is greater than a gap.
inline fn Grid.add_instant(edit self, batch: Batch, from: Size) -> Size {
  (at, width) = (batch.times[from], @width)
  edit cells = @cells[@cells.size - 3 * width..]
  var line = from
  while line < batch.size and batch.times[line] == at {
    first = batch.servers[line]
    if first == scanner.no_server { break }

    // Servers that come as they're listed are stored a vector at a time.
    others = masks.bitmask_x16(k => batch.servers[line + k] != first +% u32(k))
      | masks.bitmask_x16(k => batch.times[line + k] != at)
    if others == 0 and line + lanes <= batch.size {
      store_vector(batch, line, lanes, edit cells[first..], width)
      line += lanes
    } else if (others & 2) == 0 {
      count = min(others.trailing_zeros(), batch.size - line)
      store_vector(batch, line, count, edit cells[first..], width)
      line += count
    } else {
      for column in 0..3 {
        edit cell = cells[column * width + first]
        cell = max(cell, batch.readings[column][line])
      }

      line += 1
    }
  }

  @rows += line - from
  line
}

inline fn store_vector(batch: Batch, line: Size, count: Int, edit cells: [Reading], width: Size) {
  require 0 <= count <= lanes

  for column in 0..3 {
    edit row = cells[column * width..][..lanes]
    var readings: [Reading; lanes] = [gap; lanes]
    for k in 0..lanes { readings[k] = batch.readings[column][line + k] }
    for k in 0..lanes {
      row[k] = max(row[k], if i32(k) < i32(count) { readings[k] } else { gap })
    }

    // The next instant's cells have left the cache since yesterday.
    cells.prefetch((3 + column) * width)
  }
}

// Returns false if the instant is out of order, or if most of the cells so far have been empty.
fn Grid.start_instant(edit self, at: Moment, method: Method) -> Bool {
  if (@instants - lanes) * @stretches.size > 4 * @rows { return false }
  if @times.last() is some(latest) {
    if at < latest { return false }
    ends_day = day_of(latest) < day_of(at)
    if ends_day or @times.size == run_size { @tally(method, ends_day) }
  }

  @instants += 1
  @times.push(at)
  @cells.grow_by(3 * @width, gap)
  true
}

simd fn Grid.tally(edit self, method: Method, ends_day: Bool) {
  simd512.enable()
  day = day_of(@times.first() else return)
  timeline = Timeline.of(@times, method.interval)
  blocks = @times.size.ceil_div(lanes)
  @cells.grow_to(blocks * lanes * 3 * @width, gap)
  var loads: [Loads; lanes] = [[gap; run_size]; lanes]
  for column, resource in Resource.all {
    for first in 0..@stretches.size by lanes {
      transpose(@cells[column * @width + first..], 3 * @width, blocks, edit loads)
      for lane in 0..min(lanes, @stretches.size - first) {
        // The next servers' cells are fetched a few at a time, behind this work.
        for instant in lane * (run_size / lanes)..(lane + 1) * (run_size / lanes) {
          @cells.prefetch((instant * 3 + column) * @width + first + lanes)
        }

        edit draft = @stretches[first + lane].drafts[column]
        draft.prefetch()
        @run.measure(loads[lane], method.ladders[column], method.level(resource))
        timeline.cover(edit draft, loads[lane], @run.readings)
        draft.add_run(@run, day, ends_day, proof_only([]), proof_only(plan_for(method, resource)))
      }
    }
  }

  @times.clear()
  @cells.clear()
}

// Turns some instants' readings of 16 servers into a run for each.
inline fn transpose(cells: [Reading], step: Size, blocks: Size, edit loads: [Loads; lanes]) {
  require blocks * lanes <= run_size

  for block in 0..blocks {
    var rows: [[Reading; lanes]; lanes] = [[gap; lanes]; lanes]
    for instant in 0..lanes {
      row = cells[(block * lanes + instant) * step..][..lanes]
      for k in 0..lanes { rows[instant][k] = row[k] }
    }

    for lane in 0..lanes {
      for k in 0..lanes { loads[lane][block * lanes + k] = rows[k][lane] }
    }
  }
}

// The instants of a run.
type Timeline {
  times: [Moment],
  interval: Interval,
  vouched: List<Int>,  // the microseconds that a reading at every instant up to each would cover
  are_apart: Bool,     // whether each reading vouches for a whole interval
}

fn Timeline.of(times: [Moment], interval: Interval) -> Timeline {
  var vouched: List<Int> = [interval.micros()]
  for at in 1..times.size {
    vouched.push(
      vouched[at - 1] + min(times[at].micros() - times[at - 1].micros(), interval.micros())
    )
  }

  Timeline { times, interval, vouched, are_apart: vouched.last() == interval.micros() * times.size }
}

inline fn Timeline.cover(self, edit draft: Draft, run: Loads, readings: Int) {
  loads = run[..@times.size]
  var first = loads.find_where(load => load != gap) else return
  if @are_apart {
    var last = loads.size - 1
    while loads[last] == gap { last -= 1 }
    return draft.cover(
      Coverage { first: @times[first], last: @times[last], micros: @interval.micros() * readings },
      @interval,
    )
  }

  loop {
    end = first + (loads[first..].find_where(load => load == gap) else (loads.size - first))
    micros = @interval.micros() + (@vouched[end - 1] - @vouched[first])
    draft.cover(Coverage { first: @times[first], last: @times[end - 1], micros }, @interval)
    first = end + (loads[end..].find_where(load => load != gap) else return)
  }
}

pub fn Grid.finish(take self, method: Method) -> List<Stretch> {
  @tally(method, false)
  @stretches
}
