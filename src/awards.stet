// Finds the routines that were eligible for an overall award, and no longer are.
import ./organizer { Award, Rules, Standing }
import ./routines { Routine }

// Why a routine isn't eligible.
pub type Shortfall =
  | withdrawn
  | wrong_size(Text)
  | wrong_division(Text)
  | too_few_dancers(needed: Size)
  | too_few_routines(needed: Size)

pub data LostAward { award: Text, title: Text, shortfall: Shortfall }

// The routine has the size, the division and the dancers that the award asks for.
spec fn suits(award: Award, cast: [Text], standing: Standing) -> Bool {
  standing is :qualifies(category)
    and (if award.sizes is some(sizes) {
      any size in sizes { size == category.size }
    } else {
      true
    })
    and (if award.divisions is some(names) {
      any name in names { name == category.division }
    } else {
      true
    })
    and cast.size >= award.min_dancers
}

spec fn had_enough(award: Award, routines: [Routine]) -> Bool {
  routines.count(routine => suits(award, routine.entry.cast, routine.before)) >= award.min_routines
}

spec fn has_enough(award: Award, routines: [Routine]) -> Bool {
  routines.count(routine => suits(award, routine.cast, routine.after)) >= award.min_routines
}

// The routine was eligible for the award as it was paid for, and isn't now.
spec fn has_lost(award: Award, routine: Routine, routines: [Routine]) -> Bool {
  was_eligible = suits(award, routine.entry.cast, routine.before) and had_enough(award, routines)
  was_eligible and not (suits(award, routine.cast, routine.after) and has_enough(award, routines))
}

spec fn Shortfall.is_true_of(self, award: Award, routine: Routine, routines: [Routine]) -> Bool {
  :qualifies(category) = routine.after else return self is :withdrawn
  match self {
    :withdrawn => false
    :wrong_size(size) =>
      size == category.size and award.sizes is some(sizes) and not sizes.has(size)
    :wrong_division(name) =>
      name == category.division and award.divisions is some(names) and not names.has(name)
    :too_few_dancers(needed) => needed == award.min_dancers and routine.cast.size < needed
    :too_few_routines(needed) => needed == award.min_routines and not has_enough(award, routines)
  }
}

pub spec fn lists_every_loss(lost: [LostAward], rules: Rules, routines: [Routine]) -> Bool {
  every name, award in rules.awards {
    every routine in routines {
      if has_lost(award, routine, routines) {
        any loss in lost { loss.award == name and loss.title == routine.entry.title }
      }
    }
  }
}

internal spec fn LostAward.is_true(self, rules: Rules, routines: [Routine]) -> Bool {
  rules.awards.get(@award) is some(award) and any routine in routines {
    routine.entry.title == @title
      and has_lost(award, routine, routines)
      and @shortfall.is_true_of(award, routine, routines)
  }
}

// Returns what keeps a routine out of an award, leaving aside the team's other routines.
fn own_shortfall(award: Award, cast: [Text], standing: Standing) -> Shortfall? {
  claim (result is none) == suits(award, cast, standing)

  :qualifies(category) = standing else return :withdrawn
  if award.sizes is some(sizes) and not sizes.has(category.size) {
    return :wrong_size(category.size)
  }

  if award.divisions is some(divisions) and not divisions.has(category.division) {
    return :wrong_division(category.division)
  }

  if cast.size < award.min_dancers { return :too_few_dancers(award.min_dancers) }
  none
}

fn counted_before(award: Award, routine: Routine) -> Bool {
  own_shortfall(award, routine.entry.cast, routine.before) is none
}

fn counts_now(award: Award, routine: Routine) -> Bool {
  own_shortfall(award, routine.cast, routine.after) is none
}

pub fn lost_awards(rules: Rules, routines: [Routine]) -> List<LostAward> {
  claim lists_every_loss(result, rules, routines)
  claim every loss in result { loss.is_true(rules, routines) }

  var lost = List<LostAward>()
  for name, award in rules.awards {
    if routines.count(routine => counted_before(award, routine)) < award.min_routines { continue }

    still_counted = routines.count(routine => counts_now(award, routine))
    team_shortfall: Shortfall? = if still_counted >= award.min_routines {
      none
    } else {
      :too_few_routines(award.min_routines)
    }

    for routine in routines {
      if not counted_before(award, routine) { continue }
      if (own_shortfall(award, routine.cast, routine.after) else team_shortfall)
          is some(shortfall) {
        lost.push(LostAward { award: name, title: routine.entry.title, shortfall })
      }
    }
  }

  lost
}
