// Picks substitutes from the coach's standbys, for the routines that the changes leave short.
import ./amendments { Amendment, Request, amend, routines_after }
import ./deadlines
import ./organizer { Rules }
import ./outcomes { Outcome }
import ./prospects { Prospects }
import ./roster { Change, Join }
import ./routines { Routine }
import ./standbys { Standby, validate }
import ./teams { Team }

// Who joins a short routine, or why nobody does.
pub type Pick = joining(List<Text>) | needs_nobody | too_late | no_standby_helps

pub fn Pick.names(self) -> List<Text> {
  if self is :joining(names) { names } else { [] }
}

pub data Substitution {
  picks: Map<Text, Pick>,  // One for each short routine, by title, in the entries' order.
  request: Request,        // The coach's changes, followed by the picks as joins.
  amendment: Amendment,    // What that request does.
}

pub fn pick_substitutes(
  rules: Rules,
  team: Team,
  request: Request,
  standbys: [Standby],
) -> Substitution {
  unaided = amend(rules, team, request)
  validate(standbys, team)

  is_in_time = deadlines.terms_on(rules.deadlines, request.submitted).allows_substitutes
  available = standbys.filter(standby => {
    is_in_time and not request.changes.any(change => change.removes(standby.dancer))
  })

  var plan = Plan { changes: request.changes, outcome: Outcome(rules, unaided.routines) }
  for index, routine in unaided.routines {
    if routine.is_short() { plan = plan.with_best_choice(rules, team, index, available) }
  }

  completed = Request { ..request, changes: plan.changes }
  amendment = amend(rules, team, completed)
  var picks = Map<Text, Pick>()
  for index, routine in unaided.routines {
    if not routine.is_short() { continue }
    picks[routine.entry.title] = pick_for(amendment, index, routine.cast.size, is_in_time)
  }

  Substitution { picks, request: completed, amendment }
}

// The changes so far, and what they do.
data Plan { changes: List<Change>, outcome: Outcome }

// Adds the best choice for the short routine at `index`, which may be nobody.
fn Plan.with_best_choice(self, rules: Rules, team: Team, index: Int, available: [Standby]) -> Plan {
  routine = @outcome.routines[index]
  choices = choices_for(routine, available)
  if choices.is_empty() { return self }

  var best = self, prospects = Prospects(rules, team, @outcome, index)
  for names in choices {
    if not prospects.is_worth_trying(names, best.outcome.rank(index)) { continue }

    joins = names.map(dancer => Change.join(Join { dancer, routine: routine.entry.title }))
    changes = @changes + joins
    outcome = Outcome(rules, routines_after(rules, team, changes))
    if outcome.is_harmless(@outcome) and outcome.rank(index) < best.outcome.rank(index) {
      best = Plan { changes, outcome }
    }
  }

  best
}

// Returns each standby who could join, and then each pair. Of choices that rank the same, the one
// that's listed first here wins.
fn choices_for(routine: Routine, available: [Standby]) -> List<List<Text>> {
  names = available
    .filter(
      standby => standby.can_take(routine.entry.title) and not routine.cast.has(standby.dancer)
    )
    .map(standby => standby.dancer)
  var choices: List<List<Text>> = names.map(name => [name])
  if routine.entry.cast.size - routine.cast.size < 2 { return choices }

  for position, first in names {
    for second in names[position + 1..] { choices.push([first, second]) }
  }

  choices
}

// Says what became of the short routine at `index`, which the coach's changes left with `cast_size`
// dancers.
fn pick_for(amendment: Amendment, index: Int, cast_size: Int, is_in_time: Bool) -> Pick {
  routine = amendment.routines[index]
  if routine.cast.size > cast_size { return :joining(routine.cast[cast_size..]) }

  loses_award = amendment.lost_awards.any(loss => loss.title == routine.entry.title)
  if routine.keeps_category() and not loses_award { return :needs_nobody }
  if is_in_time { :no_standby_helps } else { :too_late }
}
