// Reads that fail, and files of samples that change during a run.
import io
import sim
import server/scenarios { CommandResult, remove_file, run_command, write_file }
import ../main { cut_off, header, lists, long_samples, mixed_fleet, refusal }

// The file is tallied as it's read, or its rows are kept, or it's read again for a late row.
fn each_way_to_read(files: Str) -> Text {
  write_file("late", "{header}43200,idle,1,1,1\n")
  "{files} {each("", "-", "late")}"
}

test "a read that fails never leaves advice from part of the rows" with scenarios {
  mixed_fleet.play(() => {
    write_file("long", long_samples(300, 9))
    arguments = "{lists} --interval 24h --min-days 2 --details {each_way_to_read("long")}"
    whole = run_command(arguments, input: header)
    expect whole.stdout.contains("small lacks memory")

    result = simulate(only: [:error], () => run_command(arguments, input: header))
    if result.stderr.starts_with(`size-advisor: the output is incomplete: "standard output"`) {
      expect result.exit_code == 3 and whole.stdout.starts_with(result.stdout)
    } else {
      inputs: [Str] = ["prices", "servers", "long", "late", "standard input"]
      expect result == whole
        or inputs.any(input => result == refusal("{input}: the system reported an error"))
    }
  })
}

// An export of the last 300 days. Only day 290 needs more than a small size's memory.
fn export_from(first: Int) -> Text {
  header
    + List
      .filled_by(300, at => first + at)
      .map(day => "{1_000_000_000 + day * 86_400},idle,1,{if day == 290 { 9 } else { 1 }},1\n")
      .join("")
}

const was_changed = "it has changed since it was read"

test "a peak that's in both exports isn't missed when one overwrites the other" with scenarios {
  mixed_fleet.play(() => {
    write_file("export", export_from(0))
    (result, _) = sim.pause_at_file_operation(
      each(1..=20),
      1m,
      () => run_command("{lists} --interval 24h --min-days 2 export -", input: header),
      _ => write_file("export", export_from(280)),
    )

    expect result.stdout.contains("idle    large    medium")
      or result == refusal("export: {was_changed}")
  })
}

// Two servers' rows for some days, which take more than one read. They're all of the same length.
fn days_of(first: Int, count: Size, peak_day: Int) -> Text {
  var text: Text = header
  for day in first..first + count {
    (at, memory) = ((day * 86_400).zero_pad(10), if day == peak_day { 9 } else { 1 })
    text.add("{at},idle,1,{memory},1\n{at},full,1,{memory},1\n")
  }

  text
}

type Change =
  | cut_short
  | overwritten
  | overwritten_with_more
  | edited  // in the middle, so it keeps its size and its last rows
  | removed_and_written
  | renamed_over
  | rotated  // over the older file
  | appended

fn Change.make(self) {
  match self {
    :cut_short => write_file("long", days_of(100, 2, 0))
    :overwritten => write_file("long", days_of(190, 130, 200))
    :overwritten_with_more => write_file("long", days_of(190, 140, 200))
    :edited => write_file("long", days_of(100, 130, 110))
    :removed_and_written => {
      remove_file("long")
      write_file("long", days_of(190, 140, 200))
    }
    :renamed_over => io.save("long", days_of(100, 130, 110))
    :rotated => {
      io.rename("long", "older")
      write_file("long", days_of(230, 2, 0))
    }
    // A repeat doesn't change the report, so it's the same whether or not this row is left out.
    :appended => io.append_lines("long", days_of(229, 1, 0).trim_prefix(header))
  }
}

fn reset_files() {
  write_file("older", days_of(0, 2, 0))
  write_file("long", days_of(100, 130, 200))
}

test "the advice is from the files as they were at one time, or there's none" with scenarios {
  set_time_limit(120s)
  mixed_fleet.play(() => {
    arguments = "{lists} --interval 24h --min-days 2 --details {each_way_to_read("older long")}"
    change = each(Change.all)
    reset_files()
    before = run_command(arguments, input: header)
    change.make()
    after = run_command(arguments, input: header)
    expect before.exit_code == 0 and after.exit_code == 0
    if change is :appended { expect after == before }

    var allowed: List<CommandResult> = [before, after]
    if change is not :appended { allowed.push(refusal("long: {was_changed}")) }
    if change is :rotated { allowed.push(refusal("older: {was_changed}")) }

    // The change comes before each of the run's file operations in turn.
    for operation in 1..Int.max_value() {
      reset_files()
      (result, made) = sim.pause_at_file_operation(
        operation,
        1m,
        () => run_command(arguments, input: header),
        _ => change.make(),
      )

      expect allowed.has(result)
      if made is none { break }
    }
  })
}

test "part of a line that's added during a run is never used" with scenarios {
  set_time_limit(120s)
  mixed_fleet.play(() => {
    arguments = "{lists} --interval 24h --min-days 2 --details {each_way_to_read("older long")}"
    reset_files()
    before = run_command(arguments, input: header)
    for operation in 1..Int.max_value() {
      reset_files()
      (result, made) = sim.pause_at_file_operation(
        operation,
        1m,
        () => run_command(arguments, input: header),
        _ => io.open_to_write("long").add("{230 * 86_400},idle,1,1,1"),
      )

      expect result == before or result == cut_off("long", 262)
      if made is none { break }
    }
  })
}
