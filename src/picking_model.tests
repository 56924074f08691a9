// Checks `pick_substitutes` on generated competitions, against a coach who tries every choice by
// hand with `amend`. That call has its own model, in plain_model.tests.
import json
import random
import ./amendments { Amendment, Request }
import ./generated_cases { World, crowded_case, tangled_case, tight_case }
import ./picking { Pick, Substitution, pick_substitutes }
import ./plain_model { Case }
import ./roster { Change }
import ./samples { early, joins, leaves }
import ./standbys { Standby }

data Trial { case: Case, standbys: List<Standby> }

// Adds a few dropouts to a case, and draws its standbys.
fn Trial.new(take case: Case, seed: u32) -> Trial {
  var rng = random.new(seed ^ 1), standbys = List<Standby>()
  dancers = case.team.dancers.keys()
  dropouts = rng.sample(dancers, 1 + rng.below(dancers.size / 4))
  titles = case.team.entries.map(entry => entry.title)
  for index, title in titles {
    for name in dropouts {
      if not case.casts[index].has(name) or rng.chance(0.2) { continue }
      case.changes.push(leaves(name, title))
      case.casts[index].retain(other => other != name)
    }
  }

  for dancer in rng.sample(dancers, min(dancers.size, 7)) {
    routines = titles.filter(_ => rng.chance(0.5))
    is_limited = not routines.is_empty() and rng.chance(0.3)
    standbys.push(Standby { dancer, routines: if is_limited { routines } else { none } })
  }

  Trial { case, standbys }
}

fn any_trial(world: World, seed: u32) -> Trial {
  Trial(each(world.case(), tight_case(seed), crowded_case(seed), tangled_case(seed)), seed)
}

fn Trial.request(self, joined: List<Change>) -> Request {
  Request {
    submitted: early,
    changes: @case.changes + joined,
    leavers_pay_change_fee: @case.leavers_pay,
  }
}

fn Trial.picked(self) -> Substitution {
  pick_substitutes(@case.rules, @case.team, @request([]), @standbys)
}

fn Trial.amended(self, joined: List<Change>) -> Amendment {
  amendments.amend(@case.rules, @case.team, @request(joined))
}

fn Trial.is_late(self) -> Bool {
  @case.rules.deadlines.any(it => it.after < early and not it.allows_substitutes)
}

fn Trial.may_pick(self, standby: Standby, index: Int) -> Bool {
  is_taken_out = @case.changes.any(change => match change {
    :leave(leave) => leave.dancer == standby.dancer
    :swap(swap) => swap.dancer == standby.dancer
    :join(_) => false
  })

  is_willing = standby.routines is none
    or (standby.routines is some(titles) and titles.has(@case.team.entries[index].title))
  is_willing and not is_taken_out and not @is_late() and not @case.casts[index].has(standby.dancer)
}

fn goes_on(amendment: Amendment, title: Text) -> Bool {
  amendment.entries.any(entry => entry.title == title)
}

fn is_as_paid(amendment: Amendment, index: Int) -> Bool {
  :qualifies(before) = amendment.routines[index].before else return false
  :qualifies(after) = amendment.routines[index].after else return false
  (before.size, before.division) == (after.size, after.division)
}

fn does_harm(tried: Amendment, otherwise: Amendment) -> Bool {
  otherwise.entries.any(entry => not goes_on(tried, entry.title)) or tried.lost_awards.any(loss => {
    otherwise.lost_awards.all(other => other.award != loss.award or other.title != loss.title)
  })
}

// Returns the positions in the list of standbys of the best choice for a routine.
fn Trial.best_choice(self, index: Int, joined: List<Change>) -> List<Int> {
  entry = @case.team.entries[index]
  var choices: List<List<Int>> = [[]]
  for first in 0..@standbys.size {
    choices.push([first])
    for second in 0..@standbys.size {
      if first < second { choices.push([first, second]) }
    }
  }

  choices.retain(choice => {
    @case.casts[index].size + choice.size <= entry.cast.size
      and choice.all(position => @may_pick(@standbys[position], index))
  })

  with_nobody = @amended(joined)
  scored = choices.filter_map(choice => {
    tried = @amended(joined + choice.map(it => joins(@standbys[it].dancer, entry.title)))
    if does_harm(tried, with_nobody) { return none }
    tests = (not goes_on(tried, entry.title), not is_as_paid(tried, index), tried.lost_awards.size)
    (tests, choice.size, choice)
  })

  scored.sorted()[0].2
}

fn Trial.picked_by_hand(self) -> Substitution {
  var joined = List<Change>(), chosen = Map<Int, List<Text>>()
  for index, entry in @case.team.entries {
    if @case.casts[index].is_empty() or @case.casts[index].size >= entry.cast.size { continue }
    chosen[index] = @best_choice(index, joined).map(position => @standbys[position].dancer)
    for name in chosen[index] { joined.push(joins(name, entry.title)) }
  }

  amendment = @amended(joined)
  var picks = Map<Text, Pick>()
  for index, names in chosen {
    title = @case.team.entries[index].title
    picks[title] = if not names.is_empty() {
      :joining(names)
    } else if is_as_paid(amendment, index) and amendment.lost_awards.all(it => it.title != title) {
      :needs_nobody
    } else if @is_late() {
      :too_late
    } else {
      :no_standby_helps
    }
  }

  Substitution { picks, request: @request(joined), amendment }
}

test "the picks are those that trying every choice would find" (world: World, seed: u32) {
  trial = any_trial(world, seed)
  picked = trial.picked()
  expected = trial.picked_by_hand()
  expect picked.picks.entry_list() == expected.picks.entry_list()
  expect picked == expected
}

test "all the picks together do no harm" (world: World, seed: u32) {
  trial = any_trial(world, seed)
  expect not does_harm(trial.picked().amendment, trial.amended([]))
}

test "who pays the change fee doesn't alter who is picked" (world: World, seed: u32) {
  var trial = any_trial(world, seed)
  first = trial.picked()
  trial.case.leavers_pay = not trial.case.leavers_pay
  second = trial.picked()
  expect second.picks == first.picks and second.request.changes == first.request.changes
}

test "the request gives the same result once it's saved and read back" (world: World, seed: u32) {
  trial = any_trial(world, seed)
  picked = trial.picked()
  saved = json.decode_strict<Request>(json.encode(picked.request))
  expect amendments.amend(trial.case.rules, trial.case.team, saved) == picked.amendment
}
