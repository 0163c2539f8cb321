// Tallies servers' rows as they arrive. It holds at most one run of rows for each server, so each
// one's rows have to come in order of time.
import ./amounts { Reading, Resource, gap }
import ./columns { Loads, run_size }
import ./draft { Coverage, Draft }
import ./history { History, Interval, Sample, day_of }
import ./ladder { Ladders }
import ./model { is_true_to, plan_for }
import ./overload { Level, Run }

// What to tally. Only the details show excesses and worst days.
pub data Method { ladders: Ladders, interval: Interval, has_details: Bool }

// The advised size holds all of the memory, so only the details show any memory above a limit.
pub fn Method.level(self, resource: Resource) -> Level {
  if @has_details { :excesses } else if resource is :memory { :peak } else { :counts }
}

type RunSize = Int where 0 <= it <= run_size

// The little that a steady row touches. That's one with no gaps, which follows another with none
// on the same day. Nearly all rows are steady.
type Track {
  latest: Moment = dawn,
  steady_until: Moment = dawn,
  steady_micros: Int = 0,  // what the steady rows vouch for, and the drafts don't have yet
  waiting: RunSize = 0,    // the rows that haven't been tallied
}

const dawn = Moment.checked_from_micros(-(1 << 59)) else panic("that's the earliest moment")

// What one recorder or grid saw of one server. The drafts are in the order of `Resource.all`.
pub data Stretch {
  drafts: [Draft; 3] = [Draft.new(), Draft.new(), Draft.new()],
  is_in_order: Bool = true,  // if not, the drafts mean nothing
}

// Joins one server's stretches, or returns none unless all of its rows came in order of time.
pub fn join(segments: [List<Stretch>], server: Size, method: Method) -> History? {
  var drafts = Stretch {}.drafts
  for stretches in segments {
    if not stretches[server].is_in_order { return none }
    for column, later in stretches[server].drafts {
      if not drafts[column].ends_before(later) { return none }
      drafts[column].append(
        later,
        method.interval,
        proof_only(plan_for(method, Resource.all[column])),
      )
    }
  }

  History {
    cpu: drafts[0].finish(proof_only(plan_for(method, :cpu))),
    memory: drafts[1].finish(proof_only(plan_for(method, :memory))),
    disk: drafts[2].finish(proof_only(plan_for(method, :disk))),
  }
}

pub type Recorder {
  tracks: List<Track>,
  rows: List<[Reading; 3]>,  // room for a run of each server's
  stretches: List<Stretch>,
  run: Run = Run.new(),
  pub readonly out_of_order: Int = 0,  // how many servers' rows were
}

pub fn Recorder.new(servers: Size) -> Recorder {
  Recorder {
    tracks: List.filled(servers, Track {}),
    rows: List.filled(servers * run_size, [0, 0, 0]),
    stretches: List.filled(servers, Stretch {}),
  }
}

pub inline fn Recorder.add(
  edit self,
  server: Size,
  at: Moment,
  readings: [Reading; 3],
  method: Method,
) {
  edit track = @tracks[server]
  if track.latest < at < track.steady_until
      and track.waiting < run_size
      and (readings[0] | readings[1] | readings[2]) >= 0 {
    track.steady_micros += min(at.micros() - track.latest.micros(), method.interval.micros())
    track.latest = at
    @rows[server * run_size + track.waiting] = readings
    track.waiting += 1

    // The next few servers have about as many rows waiting.
    @rows.prefetch((server + 8) * run_size + track.waiting + 2)
  } else {
    @add_unsteady(server, at, readings, method)
  }
}

fn Recorder.add_unsteady(
  edit self,
  server: Size,
  at: Moment,
  readings: [Reading; 3],
  method: Method,
) {
  @end_steady_rows(server, method.interval)
  (latest, waiting) = (@tracks[server].latest, @tracks[server].waiting)
  if not @stretches[server].is_in_order { return }
  if at < latest {
    @stretches[server].is_in_order = false
    @out_of_order += 1
    return
  }

  if waiting > 0 and at == latest {
    // Exports often overlap. Counting a repeat would let idle readings dilute the busy ones.
    for column, edit reading in @rows[server * run_size + waiting - 1] {
      reading = max(reading, readings[column])
    }
  } else {
    ends_day = day_of(latest) < day_of(at)
    if waiting == run_size or ends_day { @tally_waiting(server, method, ends_day) }
    @rows[server * run_size + @tracks[server].waiting] = readings
    @tracks[server].waiting += 1
  }

  for column, edit draft in @stretches[server].drafts {
    if readings[column] != gap {
      draft.cover(
        Coverage { first: at, last: at, micros: method.interval.micros() },
        method.interval,
      )
    }
  }

  @tracks[server].latest = at
  if readings.all(reading => reading != gap) {
    @tracks[server].steady_until = at.round_down(24h) + 24h
  }
}

// Passes on the time that the steady rows vouch for.
fn Recorder.end_steady_rows(edit self, server: Size, interval: Interval) {
  edit track = @tracks[server]
  if track.steady_micros > 0 {
    micros = interval.micros() + track.steady_micros
    for edit draft in @stretches[server].drafts {
      first = draft.coverage?.last else panic("a steady row follows one with no gaps")
      draft.cover(Coverage { first, last: track.latest, micros }, interval)
    }
  }

  (track.steady_until, track.steady_micros) = (dawn, 0)
}

fn Recorder.tally_waiting(edit self, server: Size, method: Method, ends_day: Bool) {
  edit track = @tracks[server]
  if track.waiting == 0 { return }

  day = day_of(track.latest)
  for column, edit draft in @stretches[server].drafts {
    var loads: Loads = [gap; run_size]
    for at, row in @rows[server * run_size..][..track.waiting] { loads[at] = row[column] }
    @run.measure(loads, method.ladders[column], method.level(Resource.all[column]))
    draft.add_run(
      @run,
      day,
      ends_day,
      proof_only([]),
      proof_only(plan_for(method, Resource.all[column])),
    )
  }

  track.waiting = 0
}

pub fn Recorder.finish(take self, method: Method) -> List<Stretch> {
  for server in 0..@tracks.size {
    @end_steady_rows(server, method.interval)
    @tally_waiting(server, method, false)
  }

  @stretches
}

// Tallies one server's samples, which may be in any order.
pub fn history_of(take samples: List<Sample>, method: Method) -> History {
  tested claim is_true_to(result, old samples, method)

  if not samples.is_sorted_by(sample => sample.at) {
    samples.sort_by_int(sample => sample.at.micros())
  }

  var recorder = Recorder.new(1)
  for sample in samples { recorder.add(0, sample.at, sample.readings(), method) }
  join([recorder.finish(method)], 0, method) else panic("the samples were sorted")
}
