// Roster changes, and the casts that they leave.
import json { Json }
import ./teams { Team }

// Without a `routine`, a change applies to every routine that the dancer is in.
pub type Change = leave(Leave) | swap(Swap)
pub data Leave { dancer: Text, routine: Text? = none }
pub data Swap { dancer: Text, substitute: Text, routine: Text? = none }

pub Change is Json { tag = :member("type") }

pub type Mistake =
  | unknown_dancer(Text)
  | unknown_routine(Text)
  | in_no_routine(dancer: Text)
  | not_in_routine(dancer: Text, title: Text)
  | already_in_routine(dancer: Text, title: Text)

// `number` says which change was refused, counting from 1.
pub data ChangeError { number: Int, mistake: Mistake }

ChangeError is Shown {
  fn text(self) -> Text {
    "change {@number}: " + match @mistake {
      :unknown_dancer(dancer) => "{dancer} isn't on the team"
      :unknown_routine(title) => "there's no entry called {title}"
      :in_no_routine(dancer) => "{dancer} isn't in any routine"
      :not_in_routine(dancer, title) => "{dancer} isn't in {title}"
      :already_in_routine(dancer, title) => "{dancer} is already in {title}"
    }
  }
}

// Returns the cast of each of the team's entries, once the changes have been made in order.
pub fn casts_after(team: Team, changes: [Change]) -> List<List<Text>> {
  claim if succeeds { result.size == team.entries.size }

  var casts = team.entries.map(entry => entry.cast)
  for index, change in changes {
    apply(edit casts, team, change) catch mistake {
      fail ChangeError { number: index + 1, mistake }
    }
  }

  casts
}

fn apply(edit casts: [List<Text>], team: Team, change: Change) {
  match change {
    :leave(leave) => for index in affected(casts, team, leave.dancer, leave.routine) {
      casts[index].retain(name => name != leave.dancer)
    }
    :swap(Swap { dancer, substitute, routine }) => {
      if not team.dancers.has(substitute) { fail Mistake.unknown_dancer(substitute) }
      for index in affected(casts, team, dancer, routine) {
        if casts[index].has(substitute) {
          fail Mistake.already_in_routine(substitute, team.entries[index].title)
        }

        // The substitute takes the same position, so that nobody else's odd cent moves.
        for edit name in casts[index] {
          if name == dancer { name = substitute }
        }
      }
    }
  }
}

// Returns the indexes of the entries that a change takes this dancer out of.
fn affected(casts: [List<Text>], team: Team, dancer: Text, routine: Text?) -> List<Int> {
  if not team.dancers.has(dancer) { fail Mistake.unknown_dancer(dancer) }

  if routine is some(title) {
    index = team.entries.find_where(entry => entry.title == title)
      else fail Mistake.unknown_routine(title)
    if not casts[index].has(dancer) { fail Mistake.not_in_routine(dancer, title) }
    return [index]
  }

  var indexes = List<Int>()
  for index, cast in casts {
    if cast.has(dancer) { indexes.push(index) }
  }

  // A change that does nothing most likely names the wrong dancer.
  if indexes.is_empty() { fail Mistake.in_no_routine(dancer) }
  indexes
}
