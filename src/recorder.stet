// Tallies servers' rows as they arrive. It holds at most one run of rows for each server, so each
// one's rows have to come in order of time.
part proofs/recorder

import ./amounts { Value, Resource, blank }
import ./sorted_run { Loads, run_size }
import ./coverage { Timeline, covers }
import ./draft { Draft, Waiting }
import ./history { History, Interval, Sample, day_of }
import ./ladder { Headroom, Ladders }
import ./model { Plan, Point, is_true_to, plan_for, points_of, raised, recorded }
import ./overload { Level, Run }
import ./scanner { Batch }

// What to tally. Only the details show excesses and worst days.
pub data Method { ladders: Ladders, interval: Interval, has_details: Bool }

// The advised size holds all of the memory, so only the details show any memory above a limit.
pub fn Method.level(self, resource: Resource) -> Level {
  if @has_details { :excesses } else if resource is :memory { :peak } else { :counts }
}

// A method for each server. They differ only in their headroom.
pub type Methods {
  pub readonly usual: Method,
  own: Map<Size, Method>,  // for the servers that don't have the usual headroom
}
  claim every _, method in @own { method.interval == @usual.interval }

// Every server has this method.
pub fn Methods.new(take usual: Method) -> Methods {
  claim every server: Size { identical(result.for_server(server), usual) }

  Methods { usual, own: Map() }
}

pub fn Methods.set_headroom(edit self, server: Size, headroom: Headroom) {
  @own[server] = Method { ..@usual, ladders: ladder.with_headroom(@usual.ladders, headroom) }
}

pub fn Methods.for_server(self, server: Size) -> read Method {
  claim result.interval == @usual.interval

  @own.get(server) else @usual
}

type RunSize = Int where 0 <= it <= run_size

// The little that a steady row touches. That's one which follows another on the same day. Nearly
// all rows are steady.
type Track {
  latest: Moment = dawn,
  steady_until: Moment = dawn,
  waiting: RunSize = 0,  // the rows that haven't been tallied
  // Every row that it was given, and the waiting ones, with their repeats merged.
  samples: ProofOnly<List<Sample>> = proof_only([]),
  pending: ProofOnly<List<Sample>> = proof_only([]),
}

const dawn = Moment.checked_from_micros(-(1 << 59)) else panic("that's the earliest moment")

// What one recorder or grid saw of one server. The drafts are in the order of `Resource.all`.
pub data Stretch {
  drafts: [Draft; 3] = [Draft.new(), Draft.new(), Draft.new()],
  is_in_order: Bool = true,  // if not, the drafts mean nothing
  samples: ProofOnly<List<Sample>> = proof_only([]),
}

pub spec fn Stretch.is_true(self, method: Method) -> Bool {
  not @is_in_order or every column, resource in Resource.all {
    @drafts[column].is_true_to(points_of(@samples, resource), plan_for(method, resource))
  }
}

// Every segment has a stretch for each server, which is true to its samples.
pub spec fn are_true(segments: [List<Stretch>], servers: Size, methods: Methods) -> Bool {
  every stretches in segments {
    stretches.size == servers
      and every server, stretch in stretches { stretch.is_true(methods.for_server(server)) }
  }
}

pub spec fn samples_in(segments: [List<Stretch>], server: Size) -> [Sample] {
  last = segments.last() else return []
  samples_in(segments[..segments.size - 1], server)
    + if server < last.size { last[server].samples } else { [] }
}

// Joins one server's stretches, or returns none unless all of its rows came in order of time.
pub fn join(segments: [List<Stretch>], server: Size, method: Method) -> History? {
  proved require every stretches in segments {
    server < stretches.size and stretches[server].is_true(method)
  }

  claim if result is some(history) { is_true_to(history, samples_in(segments, server), method) }

  var whole = Stretch {}
  for at, stretches in segments {
    invariant whole.is_in_order
      and whole.is_true(method)
      and whole.samples == samples_in(segments[..at], server)

    if not whole.append(stretches[server], method) { return none }
  }

  whole.finish(method)
}

// Returns false unless the later stretch's rows are in order, and come after these.
fn Stretch.append(edit self, later: Stretch, method: Method) -> Bool {
  proved require @is_in_order, @is_true(method), later.is_true(method)
  claim if result {
    @is_in_order and @is_true(method) and @samples == old @samples + later.samples
  }

  if not later.is_in_order { return false }
  for column, resource in Resource.all {
    spec (earlier, next) = (@drafts[column], later.drafts[column])
    if not @drafts[column].ends_before(later.drafts[column]) { return false }
    @drafts[column].append(
      later.drafts[column],
      method.ladders[column].comfortable,
      method.interval,
      proof_only(plan_for(method, resource)),
    )
    proof model.merges_both(
      earlier.events,
      points_of(@samples, resource),
      next.events,
      points_of(later.samples, resource),
    )
    prove points_of(@samples + later.samples, resource)
      == points_of(@samples, resource) + points_of(later.samples, resource)
  }

  @samples = proof_only(@samples + later.samples)
  true
}

fn Stretch.finish(take self, method: Method) -> History {
  proved require @is_in_order, @is_true(method)
  claim is_true_to(result, @samples, method)

  History {
    cpu: series_of(
      edit @drafts[0],
      proof_only(points_of(@samples, :cpu)),
      proof_only(plan_for(method, :cpu)),
    ),
    memory: series_of(
      edit @drafts[1],
      proof_only(points_of(@samples, :memory)),
      proof_only(plan_for(method, :memory)),
    ),
    disk: series_of(
      edit @drafts[2],
      proof_only(points_of(@samples, :disk)),
      proof_only(plan_for(method, :disk)),
    ),
  }
}

inline fn series_of(
  edit draft: Draft,
  points: ProofOnly<List<Point>>,
  plan: ProofOnly<Plan>,
) -> history.Series {
  proved require draft.is_true_to(points, plan)
  claim model.describes(result, model.events_of(points), plan)

  proof model.events_are(draft.events, points)
  draft.finish(plan)
}

pub type Recorder {
  tracks: List<Track>,
  rows: List<Sample>,  // room for a run of each server's
  stretches: List<Stretch>,
  run: Run = Run.new(),
  pub readonly out_of_order: Int = 0,  // how many servers' rows were
}

// Each server's drafts and waiting rows account for all of its samples.
pub spec fn Recorder.is_true(self, servers: Size, methods: Methods) -> Bool {
  @tracks.size == @stretches.size == servers
    and @rows.size == servers * run_size
    and every server, track in @tracks {
      track.accounts_for(@stretches[server], methods.for_server(server))
        and track.has_rows(@rows, server * run_size)
    }
}

pub spec fn Recorder.servers(self) -> Size { @tracks.size }

// All the rows of this server that it was given.
pub spec fn Recorder.samples_of(self, server: Size) -> [Sample] {
  if server < @tracks.size { @tracks[server].samples } else { [] }
}

pub fn Recorder.new(servers: Size) -> Recorder {
  claim every methods: Methods { result.is_true(servers, methods) }
  claim every server: Size { result.samples_of(server).is_empty() }

  Recorder {
    tracks: List.filled(servers, Track {}),
    rows: List.filled(servers * run_size, Sample.of(dawn, [0, 0, 0])),
    stretches: List.filled(servers, Stretch {}),
  }
}

// Adds the listed servers' rows, from the line `from` on.
pub fn Recorder.add_lines(edit self, batch: Batch, from: Size, methods: Methods) {
  require from <= batch.size
  proved require @is_true(@servers(), methods)
  claim @is_true(old @servers(), methods)
  claim every server: Size {
    @samples_of(server)
      == (old self).samples_of(server) + batch.samples_of(server, from, batch.size)
  }

  for line in from..batch.size {
    if batch.servers[line] != scanner.no_server {
      @add(batch.servers[line], batch.times[line], batch.values_on(line), methods)
    }
  }
}

inline fn Recorder.add(edit self, server: Size, at: Moment, values: [Value; 3], methods: Methods) {
  proved require @is_true(@servers(), methods)
  claim @is_true(old @servers(), methods) and @has_taken(old self, server, Sample.of(at, values))

  edit track = @tracks[server]
  if track.latest < at < track.steady_until and track.waiting < run_size {
    spec before = track
    @rows[server * run_size + track.waiting] = Sample.of(at, values)
    track.take_row(at, values)
    proof steady_row_is_added(
      before,
      track,
      @stretches[server],
      at,
      values,
      methods.for_server(server),
    )

    // The next few servers have about as many rows waiting.
    @rows.prefetch((server + 8) * run_size + track.waiting + 2)
  } else {
    @add_unsteady(server, at, values, methods)
  }
}

// The row has been stored after the waiting ones.
inline fn Track.take_row(edit self, at: Moment, _values: [Value; 3]) {
  @latest = at
  @waiting += 1
  @samples = proof_only(@samples + [Sample.of(at, _values)])
  @pending = proof_only(@pending + [Sample.of(at, _values)])
}

fn Recorder.add_unsteady(
  edit self,
  server: Size,
  at: Moment,
  values: [Value; 3],
  methods: Methods,
) {
  proved require @is_true(@servers(), methods)
  claim @is_true(old @servers(), methods) and @has_taken(old self, server, Sample.of(at, values))

  edit track = @tracks[server]
  edit stretch = @stretches[server]
  if at < track.latest or not stretch.is_in_order {
    if stretch.is_in_order { @out_of_order += 1 }
    stretch.is_in_order = false
    track.steady_until = dawn
    track.samples = proof_only(track.samples + [Sample.of(at, values)])
    return
  }

  method = methods.for_server(server)
  edit rows = @rows[server * run_size..][..run_size]
  if track.waiting > 0 and at == track.latest {
    track.add_repeat(proof_only(stretch), edit rows, values, proof_only(method))
  } else {
    track.add_later(edit stretch, edit rows, edit @run, at, values, method)
  }
}

// Exports often overlap. Counting a repeat would let idle readings dilute the busy ones.
inline fn Track.add_repeat(
  edit self,
  stretch: ProofOnly<Stretch>,
  edit rows: [Sample],
  values: [Value; 3],
  method: ProofOnly<Method>,
) {
  proved require @accounts_for(stretch, method),
    @has_rows(rows, 0),
    stretch.is_in_order,
    @waiting > 0
  claim @has_added(old self, stretch, old @latest, values, method) and @has_rows(rows, 0)

  spec before = self
  edit row = rows[@waiting - 1]
  row.cpu = max(row.cpu, values[0])
  row.memory = max(row.memory, values[1])
  row.disk = max(row.disk, values[2])
  @samples = proof_only(@samples + [Sample.of(@latest, values)])
  @pending = proof_only(@pending[..@waiting - 1] + [row])
  proof repeat_is_added(before, self, stretch, values, method)
}

inline fn Track.add_later(
  edit self,
  edit stretch: Stretch,
  edit rows: [Sample],
  edit run: Run,
  at: Moment,
  values: [Value; 3],
  method: Method,
) {
  proved require @accounts_for(stretch, method),
    @has_rows(rows, 0),
    stretch.is_in_order,
    @waiting == 0 or @latest < at
  claim @has_added(old self, stretch, at, values, method) and @has_rows(rows, 0)

  ends_day = day_of(@latest) < day_of(at)
  if @waiting == run_size or (ends_day and @waiting > 0) {
    @tally_waiting(edit stretch, rows, edit run, ends_day, proof_only(day_of(at)), method)
  }

  spec before = self
  rows[@waiting] = Sample.of(at, values)
  @take_row(at, values)
  @steady_until = at.round_down(24h) + 24h
  proof later_row_is_added(before, self, stretch, at, values, method)
}

fn Track.tally_waiting(
  edit self,
  edit stretch: Stretch,
  rows: [Sample],
  edit run: Run,
  ends_day: Bool,
  next_day: ProofOnly<Int>,
  method: Method,
) {
  require @waiting > 0
  spec end = (old @latest).micros() + 1
  proved require @is_waiting(stretch, day_of(@latest), end, method), @has_rows(rows, 0)
  proved require next_day >= day_of(@latest) + if ends_day { 1 } else { 0 }
  claim @is_waiting(stretch, next_day, end, method)
    and stretch.is_in_order == old stretch.is_in_order
  claim @waiting == 0
    and @samples == old @samples
    and @latest == old @latest
    and @steady_until == old @steady_until

  day = day_of(@latest)
  var times = [dawn; run_size]
  for at, row in rows[..@waiting] { times[at] = row.at }
  timeline = Timeline.of(times[..@waiting], method.interval)
  for column, resource in Resource.all {
    invariant every done, each in Resource.all {
      if done < column {
        is_waiting(
          stretch.drafts[done],
          [],
          points_of(@samples, each),
          plan_for(method, each),
          next_day,
          end,
        )
      } else {
        is_waiting(
          stretch.drafts[done],
          points_of(@pending, each),
          points_of(@samples, each),
          plan_for(method, each),
          day,
          end,
        )
      }
    }

    var loads: Loads = [blank; run_size]
    for at, row in rows[..@waiting] { loads[at] = row.value(resource) }

    spec (pending, points) = (points_of(@pending, resource), points_of(@samples, resource))
    stretch.drafts[column].tally(
      loads,
      timeline,
      day,
      ends_day,
      method.ladders[column],
      method.level(resource),
      edit run,
      proof_only(Waiting { pending, points, plan: plan_for(method, resource), end, next_day }),
    )
  }

  @waiting = 0
  @pending = proof_only([])
}

pub fn Recorder.finish(take self, methods: Methods) -> List<Stretch> {
  proved require @is_true(@servers(), methods)
  claim result.size == @servers()
  claim every server, stretch in result {
    stretch.is_true(methods.for_server(server)) and stretch.samples == @samples_of(server)
  }

  for server in 0..@tracks.size {
    @tracks[server].finish(
      edit @stretches[server],
      @rows[server * run_size..][..run_size],
      edit @run,
      methods.for_server(server),
    )
  }

  @stretches
}

inline fn Track.finish(
  edit self,
  edit stretch: Stretch,
  rows: [Sample],
  edit run: Run,
  method: Method,
) {
  proved require @accounts_for(stretch, method), @has_rows(rows, 0)
  claim stretch.is_true(method) and stretch.samples == old @samples

  if stretch.is_in_order and @waiting > 0 {
    @tally_waiting(edit stretch, rows, edit run, false, proof_only(day_of(@latest)), method)
  }

  stretch.samples = @samples
}

// Tallies one server's samples, which may be in any order.
pub fn history_of(take samples: List<Sample>, method: Method) -> History {
  claim is_true_to(result, samples, method)

  spec given = samples
  if not samples.is_sorted_by(sample => sample.at) {
    samples.sort_by_int(sample => sample.at.micros())
  }

  methods = Methods(method)
  var recorder = Recorder.new(1)
  for at, sample in samples {
    invariant recorder.is_true(1, methods) and recorder.samples_of(0) == samples[..at]

    recorder.add(0, sample.at, sample.values(), methods)
  }

  segments = [recorder.finish(methods)]
  history = join(segments, 0, method) else panic("the samples were sorted")
  proof model.samples_may_be_reordered(history, samples, given, method)
  history
}
