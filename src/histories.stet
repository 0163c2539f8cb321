// Reads every server's history from the files of samples. It tries segments first, which keeps no
// rows, and has intake read the files again for the servers that this didn't work for.
import io
import parallel
import ./catalog { Server }
import ./history { History, Sample }
import ./inputs { BadInput, Input }
import ./intake { Recorded }
import ./model { is_true_to }
import ./names { Roster }
import ./recorder { Methods }
import ./segments

pub type Histories {
  pub readonly by_server: List<History>,
  // Each listed server's rows, as they were read.
  pub readonly samples: ProofOnly<List<List<Sample>>>,
  pub readonly unlisted: Set<Text>,  // the other servers that had rows
}

// Each server's history is what plain loops would find in its rows.
pub spec fn Histories.are_true(self, servers: Size, methods: Methods) -> Bool {
  @by_server.size == @samples.size == servers and every at, history in @by_server {
    is_true_to(history, @samples[at], methods.for_server(at))
  }
}

pub fn Histories.samples_of(self, _server: Size) -> ProofOnly<List<Sample>> {
  proof_only(@samples.get(_server) else [])
}

pub fn Histories.read(files: [Input], servers: [Server], methods: Methods) -> Histories {
  claim if succeeds { result.are_true(servers.size, methods) }

  // Keeping the rows gives the same advice, so no test would notice if every run did that.
  claim before keep_rows(_, _, _) {
    segments.tally called or any file in files { file.path is none }
  }

  roster = Roster.of(servers)
  paths = files.filter_map(file => file.path)
  tallied = if paths.size == files.size {
    segments.tally(paths, roster, methods, segments.CutLimits.usual(servers.size))
  } else {
    none
  }

  var joined = parallel.filled_by(
    servers.size,
    at => recorder.join((try tallied).segments, at, methods.for_server(at)),
  )
  is_missing = joined.map(history => history is none)
  recorded = if tallied is some(found) and not is_missing.has(true) {
    Recorded { ..Recorded.new(servers.size), unlisted: found.unlisted }
  } else {
    keep_rows(files, roster, is_missing)
  }

  spec samples = range_list(0, servers.size).map(at => {
    if tallied is some(found) and not is_missing[at] {
      recorder.samples_in(found.segments, at)
    } else {
      recorded.samples.get(at) else []
    }
  })

  joined.parallel_each((at, edit history) => {
    invariant every each, found in joined {
      if found is some(made) {
        is_true_to(made, samples[each], methods.for_server(each))
      } else {
        is_missing[each]
      }
    }

    if history is none {
      history = recorder.history_of(recorded.samples[at], methods.for_server(at))
    }
  })

  var by_server = List<History>()
  for history in take joined {
    invariant every at, made in by_server { is_true_to(made, samples[at], methods.for_server(at)) }

    by_server.push(history else panic("every history was made"))
  }

  Histories { by_server, samples: proof_only(samples), unlisted: recorded.unlisted }
}

fn keep_rows(files: [Input], roster: Roster, is_wanted: [Bool]) -> Recorded {
  // No file is skipped, and no failure to read one is passed over.
  claim if succeeds {
    intake.add_file.calls.size == files.size
      and intake.add_file never failed
      and every file in files { Input.reader(file) returned _ }
  }

  var recorded = Recorded.new(roster.size())
  for file in files {
    recorded = intake.add_file(recorded, file.reader(), roster, is_wanted) catch e {
      fail BadInput {
        message: match e {
          intake.BadLine(bad) => "{file.name}: line {bad.line}: {bad.problem.message()}"
          io.Error(reason) => reason.unquoted()
        },
      }
    }
  }

  recorded
}
