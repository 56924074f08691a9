// Keeps a team within the organizer's limits on entries, by withdrawing the routines that don't
// fit.
//
// precedence.stet chooses who goes on, by a search that's only tested. So its rulings are taken as
// advice, and `Admissions` decides each routine again by counting the places. That's the part
// that's proved. A wrong ruling could favor the wrong routine, but couldn't break a limit or give a
// false reason.
import ./organizer { Limit, Rules }
import ./places { Tally, counts_toward, needs_of, places }
import ./precedence
import ./routines { Routine }
import ./teams { Team }

// The number of surviving routines that count toward a limit.
pub spec fn entry_count(routines: [Routine], limit: Limit) -> Int {
  routines.count(routine => counts_toward(routine.cast, routine.after, limit))
}

spec fn dancer_entries(routines: [Routine], name: Text) -> Int {
  routines.count(routine => routine.after is :qualifies(_) and routine.cast.has(name))
}

spec fn size_entries(routines: [Routine], name: Text, size: Text) -> Int {
  routines.count(
    it => it.after is :qualifies(category) and category.size == size and it.cast.has(name)
  )
}

spec fn division_entries(routines: [Routine], division: Text) -> Int {
  routines.count(it => it.after is :qualifies(category) and category.division == division)
}

spec fn is_within(count: Int, limit: Size?) -> Bool { count <= (limit else count) }

// Every limit is kept. This reads the organizer's rules for itself, and not by `max_entries`.
pub spec fn are_within_limits(rules: Rules, routines: [Routine]) -> Bool {
  (every name: Text {
    is_within(dancer_entries(routines, name), rules.max_entries_per_dancer)
  })
    and (every size, terms in rules.sizes {
      every name: Text {
        is_within(size_entries(routines, name, size), terms.max_entries_per_dancer)
      }
    })
    and (every division, terms in rules.divisions {
      is_within(division_entries(routines, division), terms.max_entries)
    })
}

pub proof fn no_limit_is_overlooked(rules: Rules, routines: [Routine]) {
  require every limit: Limit {
    is_within(entry_count(routines, limit), rules.max_entries(limit))
  }

  claim are_within_limits(rules, routines)

  prove every name: Text {
    dancer_entries(routines, name) == entry_count(routines, :dancer(name))
  }

  prove every size, _ in rules.sizes {
    every name: Text {
      size_entries(routines, name, size) == entry_count(routines, :dancer_in_size(name, size))
    }
  }

  prove every division, _ in rules.divisions {
    division_entries(routines, division) == entry_count(routines, :division(division))
  }
}

// The organizer does set this limit, and it applies to a routine with this cast.
pub spec fn applies_to(rules: Rules, team: Team, cast: [Text], limit: Limit, allowed: Int) -> Bool {
  match limit {
    :dancer(name) => cast.has(name) and rules.max_entries_per_dancer == allowed
    :dancer_in_size(name, size) => cast.has(name)
      and rules.sizes.get(size) is some(terms)
      and terms.dancers.covers(cast.size)
      and terms.max_entries_per_dancer == allowed
    :division(division) => cast.size > 0
      and rules.divisions.get(division) is some(terms)
      and terms.ages.covers(rules.age.average(team.births(cast)))
      and terms.max_entries == allowed
  }
}

// Returns the limits that the entries were over as they were paid for. An entry that had no size or
// no division took no place.
pub fn exceeded_as_paid(rules: Rules, routines: [Routine]) -> Set<Limit> {
  claim every limit: Limit {
    paid_count = routines.count(routine => counts_toward(routine.entry.cast, routine.before, limit))
    result.has(limit) == (rules.max_entries(limit) is some(allowed) and paid_count > allowed)
  }

  var paid = Tally()
  for index, routine in routines {
    invariant every limit: Limit {
      paid.count(limit)
        == routines[..index].count(it => counts_toward(it.entry.cast, it.before, limit))
    }

    paid.add(places(routine.entry.cast, routine.before))
  }

  Set.of(paid.exceeded(rules).keys())
}

type Verdict = waiting | admitted | refused(Limit, Size)
type Candidate { routine: Routine, verdict: Verdict = :waiting }

spec fn Candidate.needs(self, limit: Limit) -> Bool {
  counts_toward(@routine.cast, @routine.after, limit)
}

fn Candidate.outcome(self) -> Routine {
  :refused(limit, allowed) = @verdict else return @routine
  Routine { ..@routine, after: :withdrawn(:over_limit(limit, allowed)) }
}

// The verdicts so far, and the places of the routines that were admitted.
type Admissions { rules: Rules, candidates: List<Candidate>, taken: Tally = Tally() }
  claim every limit: Limit {
    @taken.count(limit)
      == @candidates.count(candidate => candidate.verdict is :admitted and candidate.needs(limit))
  }
  claim every limit: Limit {
    if @rules.max_entries(limit) is some(allowed) { @taken.count(limit) <= allowed }
  }
  claim every candidate in @candidates {
    if candidate.verdict is :refused(limit, allowed) {
      candidate.needs(limit)
        and @rules.max_entries(limit) == allowed
        and @taken.count(limit) == allowed
    }
  }

// Gives a waiting routine its places, or refuses it if one of its limits is full. The reason is one
// of `lost` if possible, since its other places may only be taken because it's withdrawn.
fn Admissions.decide(edit self, index: Int, lost: Set<Limit>) {
  if @candidates[index].verdict is not :waiting { return }

  routine = @candidates[index].routine
  needed = places(routine.cast, routine.after)
  full = @taken.first_full(@rules, needed.intersection(lost)) else @taken.first_full(@rules, needed)
  if full is some((limit, allowed)) {
    @candidates[index].verdict = :refused(limit, allowed)
  } else {
    @taken.add(needed)
    @candidates[index].verdict = :admitted
  }
}

fn Admissions.outcomes(self) -> List<Routine> {
  proved require every candidate in @candidates { candidate.verdict is not :waiting }

  claim every limit: Limit { entry_count(result, limit) == @taken.count(limit) }

  @candidates.map(candidate => candidate.outcome())
}

// `decided` is `routine`, either as it was or withdrawn over a limit that it counted toward.
pub spec fn is_kept_or_withdrawn(routine: Routine, decided: Routine) -> Bool {
  decided == routine
    or (decided == Routine { ..routine, after: decided.after }
      and decided.after is :withdrawn(:over_limit(limit, _))
      and counts_toward(routine.cast, routine.after, limit))
}

// Returns the same routines, with those that would break a limit withdrawn.
pub fn enforce(rules: Rules, routines: [Routine]) -> List<Routine> {
  proved require every routine in routines { routine.after is not :withdrawn(:over_limit(_, _)) }

  claim result.size == routines.size
  claim every index, routine in routines { is_kept_or_withdrawn(routine, result[index]) }

  // No limit is broken.
  claim every limit: Limit {
    if rules.max_entries(limit) is some(allowed) { entry_count(result, limit) <= allowed }
  }

  // A routine is only withdrawn over a limit that the survivors fill.
  claim every routine in result {
    if routine.after is :withdrawn(:over_limit(limit, allowed)) {
      rules.max_entries(limit) == allowed and entry_count(result, limit) == allowed
    }
  }

  rulings = precedence.rulings_for(rules, routines.map(needs_of))
  var admissions = Admissions { rules, candidates: routines.map(routine => Candidate { routine }) }

  // The winners go first, or a loser that's listed earlier would take a winner's place.
  for index in 0..routines.size {
    if rulings[index].goes_on { admissions.decide(index, rulings[index].lost) }
  }

  // Only now are the limits full, so that each loser can be refused over one that the survivors
  // fill. The winners are already decided, and are passed over.
  for index in 0..routines.size {
    invariant every done in 0..index { admissions.candidates[done].verdict is not :waiting }

    admissions.decide(index, rulings[index].lost)
  }

  admissions.outcomes()
}
