import random
import ./amounts { Amount, nan }
import ./history { Sample }
import ./plain
import ./recorder { method_for }

const capacities: List<Amount> = List.filled_by(30, n => i32(n * 30 + 1))

type Row { server: u32, sample: Sample }

// Returns how many of the rows the grid took.
fn add_rows(edit grid: Grid, rows: [Row], methods: Methods) -> Int {
  var batch = Batch {}, taken = 0
  for part in rows.chunks(100) {
    batch.size = part.size
    for line, row in part {
      (batch.servers[line], batch.times[line]) = (row.server, row.sample.at)
      for column, value in row.sample.values() { batch.values[column][line] = value }
    }

    lines = grid.add(batch, methods)
    taken += lines
    if lines < part.size { break }
  }

  taken
}

fn any_row(edit rng: random.Rng, server: Int, at: Moment) -> Row {
  var values: [Value; 3] = [blank; 3]
  for edit value in values {
    value = i32(if rng.below(15) > 0 { rng.below(1000) } else { rng.between(blank, nan) })
  }

  Row { server: u32(server), sample: Sample.of(at, values) }
}

test "a grid matches plain loops" (seed: u32, instants: u8, has_details: Bool) {
  var rng = random.new(seed), rows = List<Row>(), at = Moment.epoch() - 1h
  servers = rng.choice([1, 15, 16, 17, 35]) else panic("there are choices")
  step = rng.choice([1s, 2m, 5m, 1h]) else panic("there are choices")
  var order = List.filled_by(servers, server => server)
  if rng.below(3) == 0 { rng.shuffle(edit order) }
  for _ in 0..Int(instants) * 2 {
    // An instant may be repeated, or followed by a silence.
    at += step * if rng.below(30) == 0 { rng.below(2) * rng.below(400) } else { 1 }
    for server in order {
      if rng.below(20) > 0 { rows.push(any_row(edit rng, server, at)) }
      if rng.below(50) == 0 {
        rows.push(any_row(edit rng, scanner.no_server, Moment.epoch()))
      }
    }
  }

  // Every third server has a headroom of its own.
  var methods = Methods(method_for(capacities, has_details: has_details))
  for server in 0..servers by 3 { methods.set_headroom(server, server * 7) }

  var grid = Grid.new(servers)
  expect add_rows(edit grid, rows, methods) == rows.size
  stretches = [grid.finish(methods)]
  for server in 0..servers {
    samples = rows.filter(row => row.server == u32(server)).map(row => row.sample)
    headroom = if server % 3 == 0 { server * 7 } else { 20 }
    method = method_for(capacities, headroom, has_details: has_details)
    expect recorder.join(stretches, server, method) == plain.history_of(samples, method)
  }
}

test "a grid stops at an instant that's out of order" {
  var rng = random.new(1), grid = Grid.new(2)
  rows = [(0, 5), (1, 5), (1, 7), (0, 6), (0, 8)].map(
    ((server, second)) => any_row(edit rng, server, Moment.from_seconds(second))
  )
  expect add_rows(edit grid, rows, Methods(method_for(capacities))) == 3
}

test "a grid soon stops if each server has its own instants" {
  var rng = random.new(1), grid = Grid.new(50)
  rows = List.filled_by(1000, n => any_row(edit rng, n % 50, Moment.from_seconds(n)))
  expect add_rows(edit grid, rows, Methods(method_for(capacities))) < 2 * lanes
}
