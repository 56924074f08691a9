// Finds the routines that were eligible for an overall award, and no longer are.
import ./organizer { Award, Rules, Standing }
import ./routines { Routine }

// Why a routine isn't eligible.
pub type Shortfall =
  | withdrawn
  | wrong_size(Text)
  | wrong_division(Text)
  | too_few_dancers(needed: Size)
  | too_few_routines(needed: Size)

pub data LostAward { award: Text, title: Text, shortfall: Shortfall }

// Returns what keeps a routine out of an award, leaving aside the team's other routines.
fn own_shortfall(award: Award, cast: [Text], standing: Standing) -> Shortfall? {
  :qualifies(category) = standing else return :withdrawn
  if award.sizes is some(sizes) and not sizes.has(category.size) {
    return :wrong_size(category.size)
  }

  if award.divisions is some(divisions) and not divisions.has(category.division) {
    return :wrong_division(category.division)
  }

  if cast.size < award.min_dancers { return :too_few_dancers(award.min_dancers) }
  none
}

fn counted_before(award: Award, routine: Routine) -> Bool {
  own_shortfall(award, routine.entry.cast, routine.before) is none
}

fn counts_now(award: Award, routine: Routine) -> Bool {
  own_shortfall(award, routine.cast, routine.after) is none
}

// The routine was eligible for the award as it was paid for, and isn't now.
spec fn has_lost(award: Award, routine: Routine, routines: [Routine]) -> Bool {
  had_enough = routines.count(other => counted_before(award, other)) >= award.min_routines
  has_enough = routines.count(other => counts_now(award, other)) >= award.min_routines
  counted_before(award, routine) and had_enough and not (counts_now(award, routine) and has_enough)
}

pub spec fn lists_every_loss(lost: [LostAward], rules: Rules, routines: [Routine]) -> Bool {
  every name, award in rules.awards {
    every routine in routines {
      if has_lost(award, routine, routines) {
        any loss in lost { loss.award == name and loss.title == routine.entry.title }
      }
    }
  }
}

pub fn lost_awards(rules: Rules, routines: [Routine]) -> List<LostAward> {
  claim lists_every_loss(result, rules, routines)

  var lost = List<LostAward>()
  for name, award in rules.awards {
    if routines.count(routine => counted_before(award, routine)) < award.min_routines { continue }

    has_enough = routines.count(routine => counts_now(award, routine)) >= award.min_routines
    team_shortfall: Shortfall? = if has_enough {
      none
    } else {
      :too_few_routines(award.min_routines)
    }

    for routine in routines {
      if not counted_before(award, routine) { continue }
      if (own_shortfall(award, routine.cast, routine.after) else team_shortfall)
          is some(shortfall) {
        lost.push(LostAward { award: name, title: routine.entry.title, shortfall })
      }
    }
  }

  lost
}
