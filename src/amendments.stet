// The library's main call, `amend`.
import json { Json }
import ./entry_limits { entry_count }
import ./organizer { Limit, Rules }
import ./roster { Change }
import ./routines { Routine, reclassify }
import ./teams { Team }

// Roster changes that are sent to the organizer together.
pub data Request { changes: List<Change> }

pub data Amendment {
  routines: List<Routine>,  // One for each paid entry, in the same order.
}

Request is Json
Amendment is Json

// Works out what the roster changes do to the team's paid entries.
pub fn amend(rules: Rules, team: Team, request: Request) -> Amendment {
  // No entry goes missing.
  claim if succeeds {
    result.routines.map(routine => routine.entry) == team.entries
  }

  // A routine either fits exactly one size and one division, or is withdrawn for a true reason.
  claim if succeeds {
    every routine in result.routines {
      match routine.after {
        :qualifies(category) => rules.fits_only(team.births(routine.cast), category)
        :withdrawn(:over_limit(limit, allowed)) =>
          rules.max_entries(limit) == allowed and entry_count(result.routines, limit) == allowed
        :withdrawn(reason) => rules.rules_out(team.births(routine.cast), reason)
      }
    }
  }

  // No dancer or division has too many entries.
  claim if succeeds {
    every limit: Limit {
      if rules.max_entries(limit) is some(allowed) {
        entry_count(result.routines, limit) <= allowed
      }
    }
  }

  rules.validate()
  team.validate(rules.age.on)

  casts = roster.casts_after(team, request.changes)
  Amendment { routines: entry_limits.enforce(rules, reclassify(rules, team, casts)) }
}
