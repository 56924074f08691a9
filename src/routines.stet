// One routine, as it was paid for and as it stands after the roster changes.
import ./organizer { Standing }
import ./teams { Entry }

// `before` is the standing of the entry's own cast, and `after` is that of `cast`.
pub data Routine { entry: Entry, cast: List<Text>, before: Standing, after: Standing }

// Returns the dancers who paid for this routine and are no longer in it.
pub fn Routine.leavers(self) -> List<Text> { names_not_in(@entry.cast, @cast) }

// Returns the dancers who are in this routine and didn't pay for it.
pub fn Routine.joiners(self) -> List<Text> { names_not_in(@cast, @entry.cast) }

// Whether the organizer has to hear about this routine. Changes that cancel out don't count.
pub fn Routine.is_affected(self) -> Bool {
  @after is :withdrawn(_) or Set.of(@cast) != Set.of(@entry.cast)
}

fn names_not_in(names: [Text], others: [Text]) -> List<Text> {
  excluded = Set.of(others)
  names.filter(name => not excluded.has(name))
}
