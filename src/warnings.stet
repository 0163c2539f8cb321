// Words the warnings. They go to standard error, and change neither the report nor the exit code.
import time
import ./rules { Rule }
import ./stale { Stop }

pub type Warning =
  | no_line_ending(file: Str)
  | unused_rule(rule: read Rule, rules_file: Str, servers_file: Str)
  | unlisted_server(server: Str, servers_file: Str)
  | stopped_samples(server: Str, stop: Stop)

pub fn Warning.message(self) -> Text {
  match self {
    :no_line_ending(file) => "{file}: its last line has no line ending, and may have been cut off"
    :unused_rule(rule, rules_file, servers_file) =>
      "{rules_file}: {rule.server.text} matches no server in {servers_file}, on line {rule.line}"
    :unlisted_server(server, servers_file) =>
      "{server} isn't in {servers_file}, so its samples weren't used"
    :stopped_samples(server, stop) =>
      "{server} has no reading of {stop.resource.name} after {time.date(stop.at)},"
        + " more than {stale.max_days} days before the latest of any server"
  }
}
