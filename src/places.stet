// Counts places. A routine takes one *place* under each limit that it counts toward.
import ./organizer { Limit, Rules, Standing }
import ./routines { Routine }

pub spec fn counts_toward(cast: [Text], standing: Standing, limit: Limit) -> Bool {
  standing is :qualifies(category) and match limit {
    :dancer(name) => cast.has(name)
    :dancer_in_size(name, size) => cast.has(name) and size == category.size
    :division(division) => division == category.division
  }
}

pub fn places(cast: [Text], standing: Standing) -> Set<Limit> {
  claim every limit: Limit { result.has(limit) == counts_toward(cast, standing, limit) }

  var needed = Set<Limit>()
  :qualifies(category) = standing else return needed
  for name in cast {
    needed.add(Limit.dancer(name))
    needed.add(Limit.dancer_in_size(name, category.size))
  }

  needed.add(Limit.division(category.division))
  needed
}

// A routine needs a place under this limit.
pub data Need { limit: Limit, is_paid_for: Bool }

pub fn needs_of(routine: Routine) -> List<Need> {
  paid_for = places(routine.entry.cast, routine.before)
  places(routine.cast, routine.after).map(limit => Need { limit, is_paid_for: paid_for.has(limit) })
}

// How many places are taken, or wanted, under each limit.
pub type Tally { counts: Map<Limit, Int> }

pub fn Tally.new() -> Tally { Tally { counts: Map() } }

// Counts the places that some routines want, given the needs of each.
pub fn Tally.of(needs: [List<Need>]) -> Tally {
  var demand = Tally()
  for own in needs {
    for need in own { demand.counts.increment(need.limit) }
  }

  demand
}

pub fn Tally.count(self, limit: Limit) -> Int { @counts.get(limit) else 0 }

pub fn Tally.add(edit self, needed: Set<Limit>) {
  claim every limit: Limit {
    @count(limit) == (old self).count(limit) + if needed.has(limit) { 1 } else { 0 }
  }

  for limit in needed { @counts.get_or_insert(limit, 0) += 1 }
}

// Returns the first of these limits that has no place left, and how many entries it allows.
pub fn Tally.first_full(self, rules: Rules, needed: Set<Limit>) -> (read Limit, Size)? {
  for limit in needed {
    if rules.max_entries(limit) is some(allowed) and @count(limit) >= allowed {
      return (limit, allowed)
    }
  }

  none
}

pub fn Tally.has_room(self, rules: Rules, needed: Set<Limit>) -> Bool {
  @first_full(rules, needed) is none
}

// Returns the limits that the count is over, and how many entries each allows.
pub fn Tally.exceeded(self, rules: Rules) -> Map<Limit, Int> {
  claim every limit: Limit {
    result.has(limit) == (rules.max_entries(limit) is some(allowed) and @count(limit) > allowed)
  }

  var exceeded = Map<Limit, Int>()
  for limit, count in @counts {
    if rules.max_entries(limit) is some(allowed) and count > allowed { exceeded[limit] = allowed }
  }

  exceeded
}
