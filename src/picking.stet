// Picks substitutes from the coach's standbys, for the routines that the changes leave short.
import ./amendments { Amendment, Request, amend, routines_after }
import ./awards
import ./deadlines { bars_substitutes }
import ./organizer { Rules }
import ./outcomes { Outcome }
import ./prospects { Prospects }
import ./roster { Change, Join }
import ./routines { Routine }
import ./standbys { Standby, StandbyError, are_sound, has_standby, validate }
import ./teams { Team }

// Who joins a short routine, or why nobody does.
pub type Pick = joining(List<Text>) | needs_nobody | too_late | no_standby_helps

pub fn Pick.names(self) -> List<Text> {
  if self is :joining(names) { names } else { [] }
}

pub data Substitution {
  picks: Map<Text, Pick>,  // One for each short routine, by title, in the entries' order.
  request: Request,        // The coach's changes, followed by the picks as joins.
  amendment: Amendment,    // What that request does.
}

pub fn pick_substitutes(
  rules: Rules,
  team: Team,
  request: Request,
  standbys: [Standby],
) -> Substitution {
  // The result is that of the request that comes with it.
  claim if succeeds { result.amendment == amend(rules, team, result.request) }

  // Every routine that would go on without the picks still does.
  claim if succeeds {
    every index, routine in amend(rules, team, request).routines {
      if routine.after is :qualifies(_) { result.amendment.routines[index].after is :qualifies(_) }
    }
  }

  // No award is lost that would have been kept.
  claim if succeeds {
    every loss in result.amendment.lost_awards {
      any other in amend(rules, team, request).lost_awards {
        other.award == loss.award and other.title == loss.title
      }
    }
  }

  // The request is the coach's, followed by joins of dancers who are on standby for those routines.
  claim if succeeds {
    result.request.submitted == request.submitted
      and result.request.leavers_pay_change_fee == request.leavers_pay_change_fee
      and adds_only_standbys(request.changes, result.request.changes, standbys)
  }

  // None of them is a dancer whom the coach took out of a routine.
  claim if succeeds {
    every index in request.changes.size..result.request.changes.size {
      if result.request.changes[index] is :join(join) {
        every change in request.changes {
          every title: Text { not change.takes_out(join.dancer, title) }
        }
      }
    }
  }

  // Nobody is picked once the deadline for substitutes has passed.
  claim if succeeds and bars_substitutes(rules.deadlines, request.submitted) {
    result.request == request
  }

  // A pick names just the dancers whom those joins add to its routine.
  claim if succeeds {
    every title, pick in result.picks {
      joins_just(result.request.changes[request.changes.size..], title, pick.names())
    }
  }

  // No result comes from a bad list of standbys, and a sound one isn't refused.
  claim if succeeds { are_sound(standbys, team) }
  claim if fails StandbyError(_) { not are_sound(standbys, team) }

  unaided = amend(rules, team, request)
  validate(standbys, team)

  is_in_time = deadlines.terms_on(rules.deadlines, request.submitted).allows_substitutes
  available =
    standbys.filter(standby => not request.changes.any(change => change.removes(standby.dancer)))

  var plan = Plan { changes: request.changes, outcome: Outcome(rules, unaided.routines) }
  spec start = plan
  for index, routine in unaided.routines {
    // No pick harms the plan before it, so all of them together don't harm the first.
    invariant plan.is_up_to_date(rules, team) and plan.outcome.does_no_harm(start.outcome)

    if is_in_time and routine.is_short() { plan.add_best_choice(rules, team, index, available) }
  }

  completed = Request { ..request, changes: plan.changes }
  amendment = amend(rules, team, completed)
  var picks = Map<Text, Pick>()
  for index, routine in unaided.routines {
    if not routine.is_short() { continue }
    names = joiners_in(plan.changes[request.changes.size..], routine.entry.title)
    picks[routine.entry.title] = pick_for(amendment, index, names, is_in_time)
  }

  Substitution { picks, request: completed, amendment }
}

// The changes so far, and what they do.
data Plan { changes: List<Change>, outcome: Outcome }

spec fn Plan.is_up_to_date(self, rules: Rules, team: Team) -> Bool {
  routines = routines_after(rules, team, @changes) catch _ { return false }
  @outcome.routines == routines
    and @outcome.lost_awards == awards.lost_awards(rules, @outcome.routines)
}

// `after` is `before`, followed by joins of dancers who are on standby for those routines.
spec fn adds_only_standbys(before: [Change], after: [Change], standbys: [Standby]) -> Bool {
  after.size >= before.size
    and after[..before.size] == before
    and every index in before.size..after.size {
      after[index] is :join(join) and has_standby(standbys, join.dancer, join.routine)
    }
}

// The joins to this routine are of just these dancers, in this order. This
// doesn't call `joiners_in`, so that a slip there can't hide.
spec fn joins_just(changes: [Change], title: Text, names: [Text]) -> Bool {
  own = changes.filter(change => change is :join(_) and change.is_for(title))
  own.size == names.size
    and every index, change in own { change is :join(join) and join.dancer == names[index] }
}

// Adds the best choice for the short routine at `index`, which may be nobody.
fn Plan.add_best_choice(edit self, rules: Rules, team: Team, index: Int, available: [Standby]) {
  proved require rules.is_unambiguous() and team.is_sound(rules.age.on)

  claim if succeeds { @outcome.does_no_harm(old @outcome) }
  claim if succeeds and (old self).is_up_to_date(rules, team) { @is_up_to_date(rules, team) }
  claim if succeeds { adds_only_standbys(old @changes, @changes, available) }

  routine = @outcome.routines[index]
  choices = choices_for(routine, available)
  if choices.is_empty() { return }

  var best = copy self, prospects = Prospects(rules, team, @outcome, index)
  for names in choices {
    if not prospects.add_if_promising(names, best.outcome.rank(index)) { continue }

    joins = names.map(dancer => Change.join(Join { dancer, routine: routine.entry.title }))
    changes = @changes + joins
    outcome = Outcome(rules, routines_after(rules, team, changes))
    if outcome.is_harmless(@outcome) and outcome.rank(index) < best.outcome.rank(index) {
      best = Plan { changes, outcome }
    }
  }

  self = best
}

// Returns each standby who could join, and then each pair. Of choices that rank the same, the one
// that's listed first here wins.
fn choices_for(routine: Routine, available: [Standby]) -> List<List<Text>> {
  claim every choice in result {
    every name in choice { has_standby(available, name, routine.entry.title) }
  }

  names = available
    .filter(
      standby => standby.can_take(routine.entry.title) and not routine.cast.has(standby.dancer)
    )
    .map(standby => standby.dancer)
  var choices: List<List<Text>> = names.map(name => [name])
  if routine.entry.cast.size - routine.cast.size < 2 { return choices }

  for position, first in names {
    for second in names[position + 1..] { choices.push([first, second]) }
  }

  choices
}

fn joiners_in(changes: [Change], title: Text) -> List<Text> {
  claim joins_just(changes, title, result)

  changes.filter_map(change => if change is :join(join) and join.routine == title {
    join.dancer
  } else {
    none
  })
}

// Says what became of the short routine at `index`, for which these dancers were picked.
fn pick_for(amendment: Amendment, index: Int, names: [Text], is_in_time: Bool) -> Pick {
  if not names.is_empty() { return :joining(names) }

  routine = amendment.routines[index]
  loses_award = amendment.lost_awards.any(loss => loss.title == routine.entry.title)
  if routine.keeps_category() and not loses_award { return :needs_nobody }
  if is_in_time { :no_standby_helps } else { :too_late }
}
