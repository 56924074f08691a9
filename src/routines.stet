// One routine, as it was paid for and as it stands after the roster changes.
import ./organizer { Rules, Standing }
import ./teams { Entry, Team }

// `before` is the standing of the entry's own cast, and `after` is that of `cast`.
pub data Routine { entry: Entry, cast: List<Text>, before: Standing, after: Standing }

// Pairs each of the team's entries with its new cast, and classifies it before and after.
pub fn reclassify(rules: Rules, team: Team, casts: [List<Text>]) -> List<Routine> {
  proved require rules.is_unambiguous()

  claim result.size == team.entries.size
  claim every index, routine in result {
    routine.entry == team.entries[index] and routine.cast == casts[index]
  }

  claim every routine in result { rules.gives(team.births(routine.entry.cast), routine.before) }
  claim every routine in result { rules.gives(team.births(routine.cast), routine.after) }

  var routines = List<Routine>()
  for index, entry in team.entries {
    cast = casts[index]
    before = rules.classify(team.births(entry.cast))
    routines.push(Routine { entry, cast, before, after: rules.classify(team.births(cast)) })
  }

  routines
}

// Returns the dancers who paid for this routine and are no longer in it.
pub fn Routine.leavers(self) -> List<Text> { names_not_in(@entry.cast, @cast) }

internal spec fn Routine.has_no_substitute(self) -> Bool {
  every name in @cast { @entry.cast.has(name) }
}

// Returns the dancers who are in this routine and didn't pay for it.
pub fn Routine.joiners(self) -> List<Text> {
  claim result.is_empty() == @has_no_substitute()

  names_not_in(@cast, @entry.cast)
}

// The routine goes on with just the dancers who paid for it.
internal spec fn Routine.is_unchanged(self) -> Bool {
  @after is :qualifies(_)
    and @has_no_substitute()
    and (every name in @entry.cast { @cast.has(name) })
}

// Whether the organizer has to hear about this routine. Changes that cancel out don't count.
pub fn Routine.is_affected(self) -> Bool {
  claim result == not @is_unchanged()

  @after is :withdrawn(_) or Set.of(@cast) != Set.of(@entry.cast)
}

// Whether the routine has fewer dancers than were paid for, but at least one.
pub fn Routine.is_short(self) -> Bool { 0 < @cast.size < @entry.cast.size }

// Whether the routine goes on in the size and the division that were paid for.
internal fn Routine.keeps_category(self) -> Bool {
  @before is :qualifies(paid)
    and @after is :qualifies(category)
    and category.size == paid.size
    and category.division == paid.division
}

fn names_not_in(names: [Text], others: [Text]) -> List<Text> {
  excluded = Set.of(others)
  names.filter(name => not excluded.has(name))
}
