// dance-entries RULES TEAM CHANGES [--standbys FILE] [--json]
//
// Reads the JSON files, passes them to the library, and prints the amendment.
import cli
import dance_entries { Amendment, Request, Rules, Standby, Substitution, Team }
import format { Flat }
import io
import json { Json }
import system
import ./report

// Reclassifies a team's paid routines after dancers leave or swap.
data Options {
  rules: cli.File,      // the organizer's categories, deadlines and fees
  team: cli.File,       // the dancers and their paid entries
  changes: cli.File,    // who leaves, swaps or joins
  standbys: cli.File?,  // pick substitutes from this list, favorite first
  json: Bool,           // print JSON in place of the report
}

Options is cli.Cli { rules as "RULES", team as "TEAM", changes as "CHANGES" }

type Failure = refused(Text) | unreadable(Text)

// Reads strictly, since a misspelled limit or deadline would otherwise be ignored.
fn load<T: Json + Owned>(file: cli.File, role: Str) -> T {
  contents = io.read(file.path()) catch e { fail Failure.unreadable("{e}") }
  json.decode_strict<T>(contents) catch e { fail Failure.refused("in the {role}: {explain(e)}") }
}

// An error's own text is meant for a log, and has a star in place of a name such as a dancer's.
fn explain(mistake: json.Error) -> Text {
  if not mistake.logged_path().has('*') { return "{mistake}" }

  // The path spells names as the file does, escapes and all. A very long one may be cut inside an
  // escape, and is then left that way.
  path = json.unquote("\"{mistake.path}\"") else mistake.path
  "\"{path}\": {mistake.reason}"
}

// With standbys, the JSON has two more fields beside the amendment's own.
data SubstitutionJson {
  amendment: Flat<Amendment>,
  substitutes: Map<Text, List<Text>>,
  request: Request,
}

SubstitutionJson is Json

fn SubstitutionJson.new(substitution: Substitution) -> SubstitutionJson {
  SubstitutionJson {
    amendment: Flat(substitution.amendment),
    substitutes: Map.of_pairs(substitution.picks.map((title, pick) => (title, pick.names()))),
    request: substitution.request,
  }
}

fn json_text<T: Json>(value: T) -> Text { json.pretty(json.encode(value)) + "\n" }

fn output_for(options: Options) -> Text {
  rules = load<Rules>(options.rules, "rules")
  team = load<Team>(options.team, "team")
  request = load<Request>(options.changes, "changes")
  if options.standbys is some(file) {
    standbys = load<List<Standby>>(file, "standbys")
    substitution = dance_entries.pick_substitutes(rules, team, request, standbys) catch e {
      fail Failure.refused("{e}")
    }

    if options.json { return json_text(SubstitutionJson(substitution)) }
    return report.render(rules, request.submitted, substitution.amendment, substitution.picks)
  }

  amendment = dance_entries.amend(rules, team, request) catch e { fail Failure.refused("{e}") }
  if options.json {
    json_text(amendment)
  } else {
    report.render(rules, request.submitted, amendment)
  }
}

fn report_error(exit_code: u8, message: Str) -> u8 {
  io.report(exit_code, "dance-entries: {system.unquoted_line(message)}")
}

fn main() -> u8 {
  options = cli.read<Options>("dance-entries", reject_repeats: true) catch e {
    return cli.report(e)
  }

  output = output_for(options) catch failure {
    return match failure {
      :refused(message) => report_error(1, message)
      :unreadable(message) => report_error(2, message)
    }
  }

  io.with_stdout(add => add(output)) catch e {
    return report_error(3, "the output is incomplete: {e}")
  }

  0
}
