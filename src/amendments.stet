// The library's main call, `amend`.
import json { Json }
import ./organizer { Rules }
import ./roster { Change }
import ./routines { Routine }
import ./teams { Team }

// Roster changes that are sent to the organizer together.
pub data Request { changes: List<Change> }

pub data Amendment {
  routines: List<Routine>,  // One for each paid entry, in the same order.
}

Request is Json
Amendment is Json

// Works out what the roster changes do to the team's paid entries.
pub fn amend(rules: Rules, team: Team, request: Request) -> Amendment {
  // No entry goes missing.
  claim if succeeds {
    result.routines.map(routine => routine.entry) == team.entries
  }

  // A routine either fits exactly one size and one division, or is withdrawn for a true reason.
  claim if succeeds {
    every routine in result.routines {
      match routine.after {
        :qualifies(category) => rules.fits_only(team.births(routine.cast), category)
        :withdrawn(reason) => rules.rules_out(team.births(routine.cast), reason)
      }
    }
  }

  rules.validate()
  team.validate(rules.age.on)

  casts = roster.casts_after(team, request.changes)
  var routines = List<Routine>()
  for index, entry in team.entries {
    cast = casts[index]
    before = rules.classify(team.births(entry.cast))
    routines.push(Routine { entry, cast, before, after: rules.classify(team.births(cast)) })
  }

  Amendment { routines }
}
