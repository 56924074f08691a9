// dance-entries RULES TEAM CHANGES [--json]
//
// Reads three JSON files, passes them to the library, and prints the amendment.
import cli
import dance_entries { Amendment, Request, Rules, Team }
import io
import json { Json }
import system
import ./report

// Reclassifies a team's paid routines after dancers leave or swap.
data Options {
  rules: cli.File,    // the organizer's categories, deadlines and fees
  team: cli.File,     // the dancers and their paid entries
  changes: cli.File,  // who leaves, swaps or joins
  json: Bool,         // print JSON in place of the report
}

Options is cli.Cli { rules as "RULES", team as "TEAM", changes as "CHANGES" }

type Failure = refused(Text) | unreadable(Text)

// Reads strictly, since a misspelled limit or deadline would otherwise be ignored.
fn load<T: Json + Owned>(file: cli.File, role: Str) -> T {
  contents = io.read(file.path()) catch e { fail Failure.unreadable("{e}") }
  json.decode_strict<T>(contents) catch e { fail Failure.refused("in the {role}: {e}") }
}

fn amend_files(options: Options) -> Amendment {
  rules = load<Rules>(options.rules, "rules")
  team = load<Team>(options.team, "team")
  request = load<Request>(options.changes, "changes")
  dance_entries.amend(rules, team, request) catch e { fail Failure.refused("{e}") }
}

fn report_error(exit_code: u8, message: Str) -> u8 {
  io.report(exit_code, "dance-entries: {system.unquoted_line(message)}")
}

fn main() -> u8 {
  options = cli.read<Options>("dance-entries") catch e { return cli.report(e) }
  amendment = amend_files(options) catch failure {
    return match failure {
      :refused(message) => report_error(1, message)
      :unreadable(message) => report_error(2, message)
    }
  }

  output = if options.json {
    json.pretty(json.encode(amendment)) + "\n"
  } else {
    report.render(amendment)
  }

  io.with_stdout(add => add(output)) catch e {
    return report_error(3, "the output is incomplete: {e}")
  }

  0
}
