// Roster changes, and the casts that they leave.
import json { Json }
import ./teams { Entry, Team }

// Without a `routine`, a leave or a swap applies to every routine that the dancer is in.
pub type Change = leave(Leave) | swap(Swap) | join(Join)
pub data Leave { dancer: Text, routine: Text? = none }
pub data Swap { dancer: Text, substitute: Text, routine: Text? = none }
pub data Join { dancer: Text, routine: Text }

pub Change is Json { tag = :member("type") }

pub type Mistake =
  | unknown_dancer(Text)
  | unknown_routine(Text)
  | in_no_routine(dancer: Text)
  | not_in_routine(dancer: Text, title: Text)
  | already_in_routine(dancer: Text, title: Text)

// `number` says which change was refused, counting from 1.
pub data ChangeError { number: Int, mistake: Mistake }

ChangeError is Shown {
  fn text(self) -> Text {
    "change {@number}: " + match @mistake {
      :unknown_dancer(dancer) => "{dancer} isn't on the team"
      :unknown_routine(title) => "there's no entry called {title}"
      :in_no_routine(dancer) => "{dancer} isn't in any routine"
      :not_in_routine(dancer, title) => "{dancer} isn't in {title}"
      :already_in_routine(dancer, title) => "{dancer} is already in {title}"
    }
  }
}

internal spec fn Change.is_for(self, title: Text) -> Bool {
  match self {
    :leave(leave) => leave.routine is none or leave.routine == title
    :swap(swap) => swap.routine is none or swap.routine == title
    :join(join) => join.routine == title
  }
}

internal spec fn Change.takes_out(self, name: Text, title: Text) -> Bool {
  @is_for(title) and match self {
    :leave(leave) => name == leave.dancer
    :swap(swap) => name == swap.dancer
    :join(_) => false
  }
}

internal spec fn Change.brings_in(self, name: Text, title: Text) -> Bool {
  @is_for(title) and match self {
    :leave(_) => false
    :swap(swap) => name == swap.substitute
    :join(join) => name == join.dancer
  }
}

// Whether this change takes the dancer out of any routine. One that would take them out of none is
// refused.
internal fn Change.removes(self, name: Text) -> Bool {
  match self {
    :leave(leave) => name == leave.dancer
    :swap(swap) => name == swap.dancer
    :join(_) => false
  }
}

spec fn without(cast: [Text], dancer: Text) -> [Text] {
  claim cast.has(dancer) or result == cast

  cast.filter(name => name != dancer)
}

spec fn swapped(cast: [Text], dancer: Text, substitute: Text) -> [Text] {
  cast.map(name => if name == dancer { substitute } else { name })
}

spec fn Change.recast(self, cast: [Text], title: Text) -> [Text] {
  if not @is_for(title) { return cast }
  match self {
    :leave(leave) => without(cast, leave.dancer)
    :swap(swap) => swapped(cast, swap.dancer, swap.substitute)
    :join(join) => cast + [join.dancer]
  }
}

// The cast that these changes leave an entry with.
pub spec fn cast_after(entry: Entry, changes: [Change]) -> [Text] {
  last = changes.last() else return entry.cast
  last.recast(cast_after(entry, changes[..changes.size - 1]), entry.title)
}

// A dancer who leaves or is swapped out stays out, unless they're then brought back in.
pub proof fn leavers_are_out(entry: Entry, changes: [Change], index: Int, name: Text) {
  require 0 <= index < changes.size and changes[index].takes_out(name, entry.title)
  require every later in index..changes.size { not changes[later].brings_in(name, entry.title) }

  claim not cast_after(entry, changes).has(name)
}

// Nobody is dropped from a routine, or added to one, without a change that says so.
pub proof fn only_named_dancers_move(entry: Entry, changes: [Change], name: Text) {
  spec was_in = entry.cast.has(name)
  spec is_in = cast_after(entry, changes).has(name)
  claim if was_in and not is_in {
    any change in changes { change.takes_out(name, entry.title) }
  }

  claim if is_in and not was_in {
    any change in changes { change.brings_in(name, entry.title) }
  }
}

// A cast that nobody joins or is taken out of stays just as it was.
pub proof fn other_casts_stay(entry: Entry, changes: [Change]) {
  require every change in changes { not (change is :join(_) and change.is_for(entry.title)) }
  require every change in changes {
    every name in entry.cast { not change.takes_out(name, entry.title) }
  }

  claim cast_after(entry, changes) == entry.cast
}

// Returns the cast of each of the team's entries, once the changes have been made in order.
pub fn casts_after(team: Team, changes: [Change]) -> List<List<Text>> {
  proved require team.has_distinct_titles()
  proved require every entry in team.entries { team.can_field(entry.cast) }

  claim if succeeds { result.size == team.entries.size }
  claim if succeeds {
    every index, entry in team.entries { result[index] == cast_after(entry, changes) }
  }

  claim if succeeds {
    every cast in result { team.can_field(cast) }
  }

  var casts = team.entries.map(entry => entry.cast)
  for index, change in changes {
    apply(edit casts, team, change) catch mistake {
      fail ChangeError { number: index + 1, mistake }
    }
  }

  casts
}

fn apply(edit casts: [List<Text>], team: Team, change: Change) {
  proved require casts.size == team.entries.size and team.has_distinct_titles()
  proved require every cast in casts { team.can_field(cast) }

  claim if succeeds {
    every index, entry in team.entries {
      casts[index] == change.recast((old casts)[index], entry.title)
    }
  }

  claim if succeeds {
    every cast in casts { team.can_field(cast) }
  }

  match change {
    :leave(Leave { dancer, routine }) => {
      indexes = affected(casts, team, dancer, routine)
      for done, index in indexes {
        invariant every at, cast in casts {
          before = (old casts)[at]
          cast == if indexes[..done].has(at) { without(before, dancer) } else { before }
        }

        casts[index].retain(name => name != dancer)
      }
    }
    :swap(Swap { dancer, substitute, routine }) => {
      if not team.dancers.has(substitute) { fail Mistake.unknown_dancer(substitute) }
      indexes = affected(casts, team, dancer, routine)
      for done, index in indexes {
        invariant every at, cast in casts {
          before = (old casts)[at]
          cast == if indexes[..done].has(at) { swapped(before, dancer, substitute) } else { before }
        }

        invariant every cast in casts { team.can_field(cast) }

        if casts[index].has(substitute) {
          fail Mistake.already_in_routine(substitute, team.entries[index].title)
        }

        swap_in(edit casts[index], dancer, substitute)
      }
    }
    :join(Join { dancer, routine }) => {
      if not team.dancers.has(dancer) { fail Mistake.unknown_dancer(dancer) }
      index = team.entries.find_where(entry => entry.title == routine)
        else fail Mistake.unknown_routine(routine)
      if casts[index].has(dancer) { fail Mistake.already_in_routine(dancer, routine) }
      casts[index].push(dancer)
    }
  }
}

// The substitute takes the same position, so that nobody else's odd cent moves.
fn swap_in(edit cast: [Text], dancer: Text, substitute: Text) {
  claim cast == swapped(old cast, dancer, substitute)

  for edit name in cast {
    if name == dancer { name = substitute }
  }
}

// Returns the indexes of the entries that a change takes this dancer out of.
fn affected(casts: [List<Text>], team: Team, dancer: Text, routine: Text?) -> List<Int> {
  proved require casts.size == team.entries.size and team.has_distinct_titles()

  claim if succeeds {
    every index in result { 0 <= index < casts.size }
  }

  claim if succeeds { result.all_distinct(index => index) }
  claim if succeeds {
    every index, entry in team.entries {
      result.has(index)
        == (casts[index].has(dancer) and (routine is none or routine == entry.title))
    }
  }

  if not team.dancers.has(dancer) { fail Mistake.unknown_dancer(dancer) }

  if routine is some(title) {
    index = team.entries.find_where(entry => entry.title == title)
      else fail Mistake.unknown_routine(title)
    if not casts[index].has(dancer) { fail Mistake.not_in_routine(dancer, title) }
    return [index]
  }

  var indexes = List<Int>()
  for index, cast in casts {
    if cast.has(dancer) { indexes.push(index) }
  }

  // A change that does nothing most likely names the wrong dancer.
  if indexes.is_empty() { fail Mistake.in_no_routine(dancer) }
  indexes
}
