// Why a server's drafts and cells always account for the rows that a grid has taken.
part of grid

spec fn cell(cells: [Value], step: Int, instant: Int, offset: Int) -> Value {
  cells.get(instant * step + offset) else blank
}

// One server's loads of one resource, at the instants that haven't been tallied.
spec fn Grid.pending(self, server: Int, column: Int) -> [Point] {
  opaque

  claim result.size == @times.size
  claim every instant, point in result {
    point.at == @times[instant]
      and point.load == cell(@cells, 3 * @width, instant, column * @width + server)
  }

  range_list(0, @times.size).map(instant => Point {
    at: @times[instant],
    load: cell(@cells, 3 * @width, instant, column * @width + server),
  })
}

spec fn Grid.has_shape(self) -> Bool {
  @stretches.size == @samples.size <= @width
    and @times.size <= run_size
    and @cells.size == @times.size * (3 * @width)
    and every stretch in @stretches { stretch.is_in_order }
}

spec fn Grid.is_new(self) -> Bool {
  @has_shape() and every server, stretch in @stretches {
    @samples[server].is_empty() and every own in stretch.drafts { own.is_new() }
  }
}

// Neither a draft's tallies nor its coverage include the pending events yet.
spec fn is_waiting(
  own: Draft,
  pending: [Point],
  points: [Point],
  plan: Plan,
  day: Int,
  end: Int,
) -> Bool {
  opaque
  own.awaits(pending, points, plan, day, end) and covers(own.coverage, own.events, plan)
}

spec fn Grid.waits_at(
  self,
  server: Int,
  column: Int,
  day: Int,
  end: Int,
  methods: Methods,
) -> Bool {
  require 0 <= server < @stretches.size == @samples.size, 0 <= column < 3

  resource = Resource.all[column]
  is_waiting(
    @stretches[server].drafts[column],
    @pending(server, column),
    points_of(@samples[server], resource),
    plan_for(methods.for_server(server), resource),
    day,
    end,
  )
}

spec fn Grid.is_waiting(self, day: Int, end: Int, methods: Methods) -> Bool {
  @has_shape() and every server in 0..@stretches.size {
    every column in 0..3 { @waits_at(server, column, day, end, methods) }
  }
}

proof fn end_may_be_later(grid: Grid, day: Int, end: Int, later: Int, methods: Methods) {
  require grid.is_waiting(day, end, methods), end <= later
  claim grid.is_waiting(day, later, methods)
}

proof fn instant_is_started(before: Grid, after: Grid, at: Moment, methods: Methods) {
  require before.is_waiting(day_of(at), at.micros(), methods), before.times.size < run_size
  require after.width == before.width,
    identical(after.stretches, before.stretches),
    after.samples == before.samples
  require after.times == before.times + [at],
    after.cells.size == before.cells.size + 3 * before.width
  require every index, load in after.cells { load == (before.cells.get(index) else blank) }
  claim after.is_true(methods)

  prove every server in 0..after.stretches.size {
    every column in 0..3 {
      after.waits_at(server, column, day_of(at), at.micros() + 1, methods)
    }
  } by {
    resource = Resource.all[column]
    pending = before.pending(server, column)
    prove after.pending(server, column) == pending + [Point { at, load: blank }]
    prove before.waits_at(server, column, day_of(at), at.micros(), methods)
    draft.awaits_later(
      before.stretches[server].drafts[column],
      pending,
      points_of(before.samples[server], resource),
      plan_for(methods.for_server(server), resource),
      at.micros(),
      Point { at, load: blank },
    )
  }
}

// One server's highest load of one resource, in a range of lines.
spec fn highest_in(batch: Batch, server: Int, column: Int, from: Int, to: Int) -> Value {
  require 0 <= from, to <= batch.size, 0 <= column < 3
  decreases to - from

  if to <= from { return blank }
  max(
    highest_in(batch, server, column, from, to - 1),
    if batch.servers[to - 1] == server { batch.values[column][to - 1] } else { blank },
  )
}

// One instant's cells have been raised to the loads of these lines, which are all of that instant.
spec fn has_lines(
  cells: [Value],
  before: [Value],
  width: Int,
  batch: Batch,
  from: Int,
  to: Int,
) -> Bool {
  0 <= from <= to <= batch.size
    and cells.size == before.size == 3 * width
    and every line in from..to { batch.times[line] == batch.times[from] }
    and every column in 0..3 {
      every server in 0..width {
        cells[column * width + server]
          == max(before[column * width + server], highest_in(batch, server, column, from, to))
      }
    }
}

// The first few resources' cells have been raised, for the servers from `first` on.
spec fn has_stored(
  cells: [Value],
  before: [Value],
  width: Int,
  batch: Batch,
  line: Int,
  count: Int,
  first: Int,
  columns: Int,
) -> Bool {
  0 <= line <= line + count <= batch.size
    and 0 <= first <= width - count
    and cells.size == before.size == 3 * width
    and every column in 0..3 {
      every server in 0..width {
        cells[column * width + server]
          == if column < columns and first <= server < first + count {
            max(before[column * width + server], batch.values[column][line + server - first])
          } else {
            before[column * width + server]
          }
      }
    }
}

proof fn listed_servers_are_highest(
  batch: Batch,
  server: Int,
  column: Int,
  from: Int,
  line: Int,
  to: Int,
  first: Int,
) {
  require 0 <= from <= line <= to <= batch.size, 0 <= column < 3
  require every each in line..to { batch.servers[each] == first + each - line }
  claim highest_in(batch, server, column, from, to) == max(
    highest_in(batch, server, column, from, line),
    if first <= server < first + to - line {
      batch.values[column][line + server - first]
    } else {
      blank
    },
  )

  if to > line {
    listed_servers_are_highest(batch, server, column, from, line, to - 1, first)
  }
}

proof fn lines_are_stored(
  cells: [Value],
  before: [Value],
  start: [Value],
  width: Int,
  batch: Batch,
  from: Int,
  line: Int,
  to: Int,
) {
  require has_lines(before, start, width, batch, from, line), line < batch.size

  spec first = Int(batch.servers[line])

  require has_stored(cells, before, width, batch, line, to - line, first, 3)
  require every each in line..to {
    batch.servers[each] == first + each - line and batch.times[each] == batch.times[from]
  }

  claim has_lines(cells, start, width, batch, from, to)

  prove every column in 0..3 {
    every server in 0..width {
      cells[column * width + server]
        == max(start[column * width + server], highest_in(batch, server, column, from, to))
    }
  } by {
    listed_servers_are_highest(batch, server, column, from, line, to, first)
  }
}

proof fn lines_are_repeats(batch: Batch, server: Int, column: Int, from: Int, to: Int, at: Moment) {
  require 0 <= from <= to <= batch.size, 0 <= column < 3, server < scanner.no_server
  require every line in from..to { batch.times[line] == at }

  spec points = points_of(batch.samples_of(server, from, to), Resource.all[column])
  claim every point in points { point.at == at }
  claim model.highest(points, at) == highest_in(batch, server, column, from, to)

  if to > from { lines_are_repeats(batch, server, column, from, to - 1, at) }
}

proof fn last_cell_is_raised(before: Grid, after: Grid, server: Int, column: Int, load: Value) {
  require before.has_shape(), before.times.size > 0, 0 <= server < before.width, 0 <= column < 3
  require after.width == before.width,
    after.times == before.times,
    after.cells.size == before.cells.size

  spec start = before.cells.size - 3 * before.width
  spec offset = column * before.width + server

  require 0 <= start,
    after.cells[..start] == before.cells[..start],
    after.cells[start + offset] == max(before.cells[start + offset], load)

  claim after.pending(server, column) == model.raised(before.pending(server, column), load)
}

proof fn instant_is_added(
  before: Grid,
  after: Grid,
  batch: Batch,
  from: Int,
  to: Int,
  methods: Methods,
) {
  require before.is_true(methods), 0 <= from < batch.size, before.times.last() == batch.times[from]
  require after.width == before.width,
    identical(after.stretches, before.stretches),
    after.times == before.times

  spec start = before.cells.size - 3 * before.width

  require 0 <= start,
    after.cells.size == before.cells.size,
    after.cells[..start] == before.cells[..start]
  require has_lines(after.cells[start..], before.cells[start..], before.width, batch, from, to),
    after.has_taken(before, batch, from, to)

  claim after.is_true(methods)

  at = batch.times[from]
  (day, end) = (day_of(at), at.micros() + 1)
  prove before.is_waiting(day, end, methods)
  prove every server in 0..after.stretches.size {
    every column in 0..3 { after.waits_at(server, column, day, end, methods) }
  } by {
    resource = Resource.all[column]
    (points, repeats) = (
      points_of(before.samples[server], resource),
      points_of(batch.samples_of(server, from, to), resource),
    )
    lines_are_repeats(batch, server, column, from, to, at)
    last_cell_is_raised(before, after, server, column, highest_in(batch, server, column, from, to))
    prove before.waits_at(server, column, day, end, methods)
    draft.awaits_repeats(
      before.stretches[server].drafts[column],
      before.pending(server, column),
      points,
      plan_for(methods.for_server(server), resource),
      day,
      end,
      repeats,
    )
    prove points_of(after.samples[server], resource) == points + repeats
  }
}

spec fn are_empty_from(loads: [Loads; lanes], instants: Int) -> Bool {
  every lane in 0..lanes {
    every instant in 0..run_size { instant < instants or loads[lane][instant] == blank }
  }
}

spec fn are_transposed(
  loads: [Loads; lanes],
  cells: [Value],
  from: Int,
  step: Int,
  instants: Int,
) -> Bool {
  every lane in 0..lanes {
    every instant in 0..run_size {
      instant >= instants or loads[lane][instant] == cell(cells, step, instant, from + lane)
    }
  }
}

proof fn lane_is_a_run(
  grid: Grid,
  padded: [Value],
  loads: Loads,
  instants: Int,
  server: Int,
  column: Int,
) {
  require grid.has_shape(), 0 <= server < grid.width, 0 <= column < 3, grid.times.size <= instants
  require padded.size >= grid.cells.size,
    every index, load in padded { load == (grid.cells.get(index) else blank) }
  require every instant, load in loads {
    load
      == if instant < instants {
        cell(padded, 3 * grid.width, instant, column * grid.width + server)
      } else {
        blank
      }
  }

  claim is_run_of(loads, grid.pending(server, column))
}

// The stretches are the grid's, with its pending events tallied for the first few resources, and
// for the first few servers of the next.
spec fn Grid.is_tallied_into(
  self,
  stretches: [Stretch],
  columns: Int,
  servers: Int,
  day: Int,
  end: Int,
  methods: Methods,
) -> Bool {
  stretches.size == @stretches.size == @samples.size and every server, stretch in stretches {
    stretch.is_in_order and every column, resource in Resource.all {
      if column < columns or (column == columns and server < servers) {
        is_waiting(
          stretch.drafts[column],
          [],
          points_of(@samples[server], resource),
          plan_for(methods.for_server(server), resource),
          day,
          end,
        )
      } else {
        identical(stretch.drafts[column], @stretches[server].drafts[column])
      }
    }
  }
}

proof fn stretch_is_done(
  grid: Grid,
  stretch: Stretch,
  server: Int,
  day: Int,
  end: Int,
  methods: Methods,
) {
  require grid.is_waiting(day, end, methods),
    grid.times.is_empty(),
    0 <= server < grid.stretches.size
  require identical(stretch.drafts, grid.stretches[server].drafts),
    stretch.samples == grid.samples[server]
  claim stretch.is_true(methods.for_server(server))

  prove every column, resource in Resource.all {
    stretch.drafts[column].is_true_to(
      points_of(stretch.samples, resource),
      plan_for(methods.for_server(server), resource),
    )
  } by {
    prove grid.waits_at(server, column, day, end, methods) and grid.pending(server, column) == []
  }
}
