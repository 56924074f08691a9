// Reclassifies a team's paid routines when dancers leave or swap, and works out the changed fees
// and lost eligibility. The main calls are `amend` and `pick_substitutes`.
pub module

import time { Date }
import ./src/ages
import ./src/amendments
import ./src/awards
import ./src/charges
import ./src/deadlines
import ./src/entry_limits
import ./src/families
import ./src/money
import ./src/organizer
import ./src/picking
import ./src/roster
import ./src/routines
import ./src/shares
import ./src/standbys
import ./src/teams

// Money.
pub type Money = money.Money
pub type Amount = money.Amount
pub type Percent = money.Percent

// The organizer's rules.
pub type Rules = organizer.Rules
pub type AgeRule = ages.AgeRule
pub type Basis = ages.Basis
pub type Rounding = ages.Rounding
pub type Span = organizer.Span
pub type SizeCategory = organizer.SizeCategory
pub type Fee = organizer.Fee
pub type Division = organizer.Division
pub type Deadline = deadlines.Deadline
pub type Award = organizer.Award

// The team and its changes.
pub type Team = teams.Team
pub type Dancer = teams.Dancer
pub type Entry = teams.Entry
pub type Request = amendments.Request
pub type Change = roster.Change
pub type Leave = roster.Leave
pub type Swap = roster.Swap
pub type Join = roster.Join
pub type Standby = standbys.Standby

// The result.
pub type Amendment = amendments.Amendment
pub type Routine = routines.Routine
pub type Standing = organizer.Standing
pub type Category = organizer.Category
pub type Reason = organizer.Reason
pub type Limit = organizer.Limit
pub type LostAward = awards.LostAward
pub type Shortfall = awards.Shortfall
pub type Charge = charges.Charge
pub type Share = shares.Share
pub type Balances = families.Balances
pub type Substitution = picking.Substitution
pub type Pick = picking.Pick

// What the calls fail with.
pub type RulesError = organizer.RulesError
pub type TeamError = teams.TeamError
pub type ChangeError = roster.ChangeError
pub type Mistake = roster.Mistake
pub type LateSubstitute = amendments.LateSubstitute
pub type StandbyError = standbys.StandbyError
pub type StandbyMistake = standbys.StandbyMistake
pub type TooLarge = money.TooLarge

// Works out what the roster changes do to the team's paid entries. What's proved of the result is
// in src/amendments.stet.
pub fn amend(rules: Rules, team: Team, request: Request) -> Amendment
    fails RulesError | TeamError | ChangeError | LateSubstitute | TooLarge {
  claim same as amendments.amend

  amendments.amend(rules, team, request)
}

// Makes the roster changes, and then picks substitutes for the routines that they leave short. The
// favorite standby comes first. What's proved of the result is in src/picking.stet.
pub fn pick_substitutes(
  rules: Rules,
  team: Team,
  request: Request,
  standbys: [Standby],
) -> Substitution
    fails RulesError | TeamError | ChangeError | LateSubstitute | StandbyError | TooLarge {
  claim same as picking.pick_substitutes

  picking.pick_substitutes(rules, team, request, standbys)
}

// Returns the latest `after` among the deadlines that have passed on the day `submitted`. What's
// proved of the result is in src/deadlines.stet.
pub fn latest_deadline_passed(rules: Rules, submitted: Date) -> Date? {
  claim result == deadlines.latest_passed(rules.deadlines, submitted)

  deadlines.latest_passed(rules.deadlines, submitted)
}

// Returns the limits that the paid entries were over before any change. What's proved of the result
// is in src/entry_limits.stet.
pub fn limits_exceeded_as_paid(rules: Rules, amendment: Amendment) -> Set<Limit> {
  claim result == entry_limits.exceeded_as_paid(rules, amendment.routines)

  entry_limits.exceeded_as_paid(rules, amendment.routines)
}
