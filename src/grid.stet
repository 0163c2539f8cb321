// Tallies rows as they arrive, if most servers are sampled at the same instants and those come in
// order. That's the usual case, and it's faster than a recorder's way, since an instant's rows are
// stored side by side, and its time is only looked at once.
part proofs/grid

import masks
import cpu/simd512
import ./amounts { Value, Resource, blank }
import ./sorted_run { Loads, lanes, run_size }
import ./coverage { Timeline, covers }
import ./draft { Draft, Waiting }
import ./history { Sample, day_of }
import ./model { Plan, Point, is_run_of, plan_for, points_of, recorded }
import ./overload { Run }
import ./recorder { Methods, Stretch }
import ./scanner { Batch }

// The room for one resource's values at one instant. A server's position fits in a u32.
type Width = Int where lanes <= it <= 1 << 31

pub type Grid {
  width: Width,
  // The instants that haven't been tallied, which are all of one day.
  times: List<Moment> = [],
  cells: List<Value>,  // for each of those, each resource and each server
  stretches: List<Stretch>,
  run: Run = Run.new(),
  // These count from the start.
  instants: Int = 0,
  rows: Int = 0,
  // All the rows of each server that it has taken.
  pub readonly samples: ProofOnly<List<List<Sample>>>,
}

// Each server's drafts and cells account for all of its samples.
pub spec fn Grid.is_true(self, methods: Methods) -> Bool {
  opaque
  latest = @times.last() else return @is_new()
  @is_waiting(day_of(latest), latest.micros() + 1, methods)
}

// Each server has its rows among these lines too, and no others.
pub spec fn Grid.has_taken(self, before: Grid, batch: Batch, from: Int, to: Int) -> Bool {
  0 <= from <= to <= batch.size
    and @samples.size == before.samples.size
    and every server, samples in @samples {
      samples == before.samples[server] + batch.samples_of(server, from, to)
    }
}

pub fn Grid.new(servers: Size) -> Grid {
  claim every methods: Methods { result.is_true(methods) }
  claim result.samples.size == servers and every samples in result.samples { samples.is_empty() }

  // A vector may start at the last server. An odd number of them spreads a column over the cache.
  width = ((servers.ceil_div(lanes) + 1) | 1) * lanes
  var cells = List<Value>()
  cells.reserve_exact(run_size * 3 * width)
  Grid {
    width,
    cells,
    stretches: List.filled(servers, Stretch {}),
    samples: proof_only(range_list(0, servers).map(_ => List<Sample>())),
  }
}

// Returns how many of the lines it took. If that's not all, the rest don't suit a grid.
pub simd fn Grid.add(edit self, batch: Batch, methods: Methods) -> Size {
  proved require @is_true(methods)
  claim @is_true(methods) and @has_taken(old self, batch, 0, result)

  simd512.enable()
  var line: Size = 0
  while line < batch.size {
    invariant @is_true(methods) and @has_taken(old self, batch, 0, line)

    if batch.servers[line] == scanner.no_server {
      line += 1
      continue
    }

    at = batch.times[line]
    if @times.last() != at and not @start_instant(at, methods) { return line }
    spec from = line
    line = @add_instant(batch, line, proof_only(methods))
    prove every server, samples in @samples {
      samples == (old @samples)[server] + batch.samples_of(server, 0, line)
    } by {
      scanner.lines_follow(batch, server, 0, from, line)
    }
  }

  line
}

// Stores rows from this line on, for as long as they have its time, and returns where they end.
inline fn Grid.add_instant(
  edit self,
  batch: Batch,
  from: Size,
  methods: ProofOnly<Methods>,
) -> Size {
  proved require @is_true(methods), from < batch.size, @times.last() == batch.times[from]
  claim @is_true(methods) and @has_taken(old self, batch, from, result)

  spec before = self
  line = store_lines(batch, from, edit @cells[@cells.size - 3 * @width..], @width)
  @rows += line - from
  @samples = proof_only(
    range_list(0, @samples.size)
      .map(server => @samples[server] + batch.samples_of(server, from, line))
  )
  proof instant_is_added(before, self, batch, from, line, methods)
  line
}

// Taking the greater of two values merges a repeat.
inline fn store_lines(batch: Batch, from: Size, edit cells: [Value], width: Width) -> Size {
  proved require from < batch.size, cells.size == 3 * width
  claim has_lines(cells, old cells, width, batch, from, result)

  at = batch.times[from]
  var line = from
  while line < batch.size and batch.times[line] == at {
    // Each cell has its server's highest load so far, whichever way its lines were stored.
    invariant has_lines(cells, old cells, width, batch, from, line)

    first = batch.servers[line]
    if first == scanner.no_server { break }

    // Servers that come as they're listed are stored a vector at a time.
    spec (before, start) = (cells, line)
    others = masks.bitmask_x16(k => batch.servers[line + k] != first +% u32(k))
      | masks.bitmask_x16(k => batch.times[line + k] != at)

    if others == 0 and line + lanes <= batch.size {
      store_vector(batch, line, lanes, edit cells, first, width)
      line += lanes
    } else if (others & 2) == 0 {
      count = min(others.trailing_zeros(), batch.size - line)
      store_vector(batch, line, count, edit cells, first, width)
      line += count
    } else {
      store_row(batch, line, edit cells, first, width)
      line += 1
    }

    proof lines_are_stored(cells, before, old cells, width, batch, from, start, line)
  }

  line
}

inline fn store_row(batch: Batch, line: Size, edit cells: [Value], server: Size, width: Width) {
  require server < width
  proved require line < batch.size, cells.size == 3 * width
  claim has_stored(cells, old cells, width, batch, line, 1, server, 3)

  for column in 0..3 {
    edit cell = cells[column * width + server]
    cell = max(cell, batch.values[column][line])
  }
}

// The lines are of the servers from `first` on.
inline fn store_vector(
  batch: Batch,
  line: Size,
  count: Int,
  edit cells: [Value],
  first: Size,
  width: Width,
) {
  require 0 <= count <= lanes, first + lanes <= width
  proved require line + count <= batch.size, cells.size == 3 * width
  claim has_stored(cells, old cells, width, batch, line, count, first, 3)

  for column in 0..3 {
    edit row = cells[column * width + first..][..lanes]
    var values: [Value; lanes] = [blank; lanes]
    for k in 0..lanes { values[k] = batch.values[column][line + k] }
    for k in 0..lanes {
      row[k] = max(row[k], if i32(k) < i32(count) { values[k] } else { blank })
    }

    // The next instant's cells have left the cache since yesterday.
    cells.prefetch((3 + column) * width + first)
  }
}

// Returns false if the instant is out of order, or if most of the cells so far have been empty.
fn Grid.start_instant(edit self, at: Moment, methods: Methods) -> Bool {
  proved require @is_true(methods), @times.last() != at
  claim @is_true(methods) and @samples == old @samples and (not result or @times.last() == at)

  if (@instants - lanes) * @stretches.size > 4 * @rows { return false }
  if @times.last() is some(latest) {
    if at < latest { return false }
    ends_day = day_of(latest) < day_of(at)
    if ends_day or @times.size == run_size { @tally(methods, ends_day, proof_only(day_of(at))) }
    proof end_may_be_later(self, day_of(at), latest.micros() + 1, at.micros(), methods)
  }

  spec before = self
  @instants += 1
  @times.push(at)
  @cells.grow_by(3 * @width, blank)
  proof instant_is_started(before, self, at, methods)
  true
}

simd fn Grid.tally(edit self, methods: Methods, ends_day: Bool, next_day: ProofOnly<Int>) {
  require @times.size > 0
  spec latest = (old @times)[old @times.size - 1]
  spec end = latest.micros() + 1
  proved require @is_waiting(day_of(latest), end, methods),
    next_day >= day_of(latest) + if ends_day { 1 } else { 0 }
  claim @is_waiting(next_day, end, methods) and @times.is_empty() and @samples == old @samples

  simd512.enable()
  spec before = self
  day = day_of(@times[@times.size - 1])
  timeline = Timeline.of(@times, methods.usual.interval)
  blocks = @times.size.ceil_div(lanes)
  @cells.grow_to(blocks * lanes * 3 * @width, blank)
  var loads: [Loads; lanes] = [[blank; run_size]; lanes]
  for column, resource in Resource.all {
    invariant before.is_tallied_into(@stretches, column, 0, next_day, end, methods)
      and are_empty_from(loads, blocks * lanes)

    for first in 0..@stretches.size by lanes {
      transpose(@cells, column * @width + first, 3 * @width, blocks, edit loads)
      for lane in 0..min(lanes, @stretches.size - first) {
        invariant before.is_tallied_into(@stretches, column, first + lane, next_day, end, methods)

        // The next servers' cells are fetched a few at a time, behind this work.
        for instant in lane * (run_size / lanes)..(lane + 1) * (run_size / lanes) {
          @cells.prefetch((instant * 3 + column) * @width + first + lanes)
        }

        server = first + lane
        method = methods.for_server(server)
        spec (pending, plan) = (before.pending(server, column), plan_for(method, resource))
        proof lane_is_a_run(before, @cells, loads[lane], blocks * lanes, server, column)
        edit own = @stretches[server].drafts[column]
        spec points = points_of(before.samples[server], resource)
        prove is_waiting(own, pending, points, plan, day, end)
        own.prefetch()
        own.tally(
          loads[lane],
          timeline,
          day,
          ends_day,
          method.ladders[column],
          method.level(resource),
          edit @run,
          proof_only(Waiting { pending, points, plan, end, next_day }),
        )
        prove is_waiting(own, [], points, plan, next_day, end)
      }
    }
  }

  @times.clear()
  @cells.clear()
}

// Turns some instants' values of 16 servers into a run for each.
inline fn transpose(
  cells: [Value],
  from: Size,
  step: Size,
  blocks: Size,
  edit loads: [Loads; lanes],
) {
  require blocks * lanes <= run_size
  proved require are_empty_from(loads, blocks * lanes)
  claim are_transposed(loads, cells, from, step, blocks * lanes)
    and are_empty_from(loads, blocks * lanes)

  for block in 0..blocks {
    var rows: [[Value; lanes]; lanes] = [[blank; lanes]; lanes]
    for instant in 0..lanes {
      invariant every done in 0..instant {
        every k in 0..lanes {
          rows[done][k] == cell(cells, step, block * lanes + done, from + k)
        }
      }

      row = cells[(block * lanes + instant) * step + from..][..lanes]
      for k in 0..lanes { rows[instant][k] = row[k] }
    }

    spec before = loads
    for lane in 0..lanes {
      for k in 0..lanes {
        invariant every each in 0..lanes {
          every at in 0..run_size {
            loads[each][at]
              == if each <= lane
                  and 0 <= at - block * lanes < (if each < lane { lanes } else { k }) {
                    rows[at - block * lanes][each]
                  } else {
                    before[each][at]
                  }
          }
        }

        loads[lane][block * lanes + k] = rows[k][lane]
      }
    }
  }
}

pub fn Grid.finish(take self, methods: Methods) -> List<Stretch> {
  proved require @is_true(methods)
  claim result.size == @samples.size
  claim every server, stretch in result {
    stretch.is_true(methods.for_server(server)) and stretch.samples == @samples[server]
  }

  spec latest = @times.last() else Moment.epoch()

  if not @times.is_empty() { @tally(methods, false, proof_only(day_of(latest))) }
  spec tallied = self
  for server in 0..@stretches.size {
    @stretches[server].samples = proof_only(@samples[server])
    proof stretch_is_done(
      tallied,
      @stretches[server],
      server,
      day_of(latest),
      latest.micros() + 1,
      methods,
    )
  }

  @stretches
}
