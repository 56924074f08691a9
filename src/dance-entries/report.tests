// Reads the printed report back as a coach would, and compares it with the result. The wording of
// the reasons is tested in main.tests.
import ../model { World, varied_results }

// Returns the lines below a heading, without the indent that they all have.
fn lines_under(report: Str, heading: Str) -> List<Text> {
  var lines = List<Text>(), current_heading = ""
  for line in report.lines() {
    if line.strip_prefix("  ") is some(rest) {
      if current_heading == heading { lines.push(rest) }
    } else {
      current_heading = line
    }
  }

  lines
}

// Returns the title of each routine below a heading, and what's said of it on that line.
fn routines_under(report: Str, heading: Str) -> List<(Text, Text)> {
  lines_under(report, heading)
    .filter(line => not line.starts_with(" "))
    .map(line => split_at(line, ": "))
}

fn split_at(line: Str, separator: Str) -> (Text, Text) {
  (before, rest) = line.cut_text(separator)
  after = rest else panic("`{line}` should have `{separator}`")
  (before, after)
}

test "the report shows every withdrawal, and only survivors as going on" (world: World, seed: u32) {
  for amendment in varied_results(world, seed) {
    var withdrawals = List<(Text, Text)>(), survivors = List<Text>()
    for routine in amendment.routines {
      match routine.after {
        :withdrawn(reason) => withdrawals.push((routine.entry.title, reason_text(reason)))
        :qualifies(_) => survivors.push(routine.entry.title)
      }
    }

    report = render(amendment)
    going_on = routines_under(report, "Amended") + routines_under(report, "Unchanged")
    expect routines_under(report, "Withdrawn") == withdrawals
    expect going_on.map(((title, _)) => title).sorted() == survivors.sorted()
  }
}

test "the report shows every lost award" (world: World, seed: u32) {
  for amendment in varied_results(world, seed) {
    shown = lines_under(render(amendment), "No longer eligible").map(line => {
      (subject, _) = split_at(line, ": ")
      split_at(subject, ", for ")
    })

    expect shown == amendment.lost_awards.map(lost => (lost.title, lost.award))
  }
}
