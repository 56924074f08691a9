// Spots the choices of substitutes that can't win, since it would take minutes to work out the
// outcome of every pair of standbys for every routine. It rests on three facts.
//
// 1. A routine is only withdrawn over a limit that the survivors fill. So a harmless choice changes
//    nothing unless its routine goes on, in places that the other survivors leave free.
// 2. At best, the routines that would then fit all go on too. More survivors never lose more
//    awards.
// 3. Only the limits that are short of places decide who goes on. So two choices have the same rank
//    if they give the routine the same shape, and ask for the same of those places.
import ./entry_limits { Tally, places }
import ./organizer { Limit, Rules }
import ./outcomes { Outcome, Rank }
import ./routines { Routine }
import ./teams { Team }

// All that an award asks of a routine.
data Shape { size: Text, division: Text, dancers: Int }

// What can be hoped for the short routine at `index`.
pub type Prospects {
  rules: read Rules,
  team: read Team,
  with_nobody: read Outcome,
  index: Int,
  taken: Tally = Tally {},              // The places of the other routines that go on.
  wanted: Tally = Tally {},             // Those, and the places that `shut_out` would need.
  shut_out: Map<Int, Routine> = Map(),  // The others that are over a limit, as if they weren't.
  best_ranks: Map<Shape, Rank?> = Map(),
  tried: Set<(Shape, List<Limit>)> = Set(),
}

pub fn Prospects.new(rules: Rules, team: Team, with_nobody: Outcome, index: Int) -> Prospects {
  proved require rules.is_unambiguous()

  var prospects = Prospects { rules, team, with_nobody, index }
  for other, routine in with_nobody.routines {
    if other == index { continue }
    standing = rules.classify(team.births(routine.cast))
    needed = places(routine.cast, standing)
    prospects.wanted.add(needed)
    if routine.after is :qualifies(_) {
      prospects.taken.add(needed)
    } else if standing is :qualifies(_) {
      prospects.shut_out[other] = Routine { ..routine, after: standing }
    }
  }

  prospects
}

// Returns false only if these joiners would do harm, or would rank no better than `to_beat` or a
// choice that was worth trying before. `to_beat` must be at least as good as picking nobody.
pub fn Prospects.is_worth_trying(edit self, joiners: [Text], to_beat: Rank) -> Bool {
  routine = @with_nobody.routines[@index]
  standing = @rules.classify(@team.births(routine.cast) + @team.births(joiners))
  :qualifies(category) = standing else return false
  shape = Shape {
    size: category.size,
    division: category.division,
    dancers: routine.cast.size + joiners.size,
  }

  if not @best_ranks.has(shape) {
    recast = Routine { ..routine, cast: routine.cast + joiners, after: standing }
    @best_ranks[shape] = @best_rank(recast)
  }

  if not (@best_ranks[shape] is some(rank) and rank < to_beat) { return false }

  asked = places(joiners, standing)
  if not has_room(@rules, @taken, asked) { return false }
  @tried.add((shape, asked.keys().filter(limit => @wanted.is_full(@rules, limit))))
}

// Returns the best rank that a choice could have if it gives the routine the shape of `recast`, or
// none if no such choice can win. The joiners' own places are left aside.
fn Prospects.best_rank(self, recast: Routine) -> Rank? {
  needed = places(@with_nobody.routines[@index].cast, recast.after)
  if not has_room(@rules, @taken, needed) { return none }

  var taken = copy @taken, routines = copy @with_nobody.routines
  taken.add(needed)
  routines[@index] = recast
  for other, routine in @shut_out {
    if has_room(@rules, taken, places(routine.cast, routine.after)) { routines[other] = routine }
  }

  best_case = Outcome(@rules, routines)
  if best_case.is_harmless(@with_nobody) { best_case.rank(@index) } else { none }
}

fn has_room(rules: Rules, taken: Tally, needed: Set<Limit>) -> Bool {
  needed.all(limit => not taken.is_full(rules, limit))
}
