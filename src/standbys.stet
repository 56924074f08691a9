// The dancers whom a coach has on standby, to fill routines that are short.
import json { Json }
import ./teams { Team }

// `routines` are the only ones that this dancer can take. Without it, they can take any.
pub data Standby { dancer: Text, routines: List<Text>? = none }

Standby is Json

internal fn Standby.can_take(self, title: Text) -> Bool { @routines?.has(title) else true }

// This dancer is on standby for this routine.
pub spec fn has_standby(standbys: [Standby], name: Text, title: Text) -> Bool {
  any standby in standbys {
    standby.dancer == name
      and if standby.routines is some(titles) { titles.has(title) } else { true }
  }
}

pub type StandbyMistake =
  | unknown_dancer(Text)
  | listed_twice(dancer: Text)
  | unknown_routine(Text)
  | empty_routines(dancer: Text)

// `number` says which standby was refused, counting from 1.
pub data StandbyError { number: Int, mistake: StandbyMistake }

StandbyError is Shown {
  fn text(self) -> Text {
    "standby {@number}: " + match @mistake {
      :unknown_dancer(dancer) => "{dancer} isn't on the team"
      :listed_twice(dancer) => "{dancer} is listed twice"
      :unknown_routine(title) => "there's no entry called {title}"
      :empty_routines(dancer) => "{dancer} has an empty list of routines; leave it out to allow any"
    }
  }
}

// Each is on the team and is listed once, and a list of routines has one or more, all entered.
pub spec fn are_sound(standbys: [Standby], team: Team) -> Bool {
  standbys.all_distinct(standby => standby.dancer) and every standby in standbys {
    team.dancers.has(standby.dancer)
      and if standby.routines is some(titles) {
        titles.size > 0 and every title in titles {
          any entry in team.entries { entry.title == title }
        }
      } else {
        true
      }
  }
}

pub fn validate(standbys: [Standby], team: Team) {
  claim succeeds == are_sound(standbys, team)

  for index, standby in standbys {
    if standby.mistake(team, standbys[..index]) is some(mistake) {
      fail StandbyError { number: index + 1, mistake }
    }
  }
}

fn Standby.mistake(self, team: Team, earlier: [Standby]) -> StandbyMistake? {
  if not team.dancers.has(@dancer) { return :unknown_dancer(@dancer) }
  if earlier.any(other => other.dancer == @dancer) { return :listed_twice(@dancer) }

  titles = try @routines
  if titles.is_empty() { return :empty_routines(@dancer) }
  for title in titles {
    if not team.entries.any(entry => entry.title == title) { return :unknown_routine(title) }
  }

  none
}
