// Spots the choices of substitutes that can't win, since it would take minutes to work out the
// outcome of every pair of standbys for every routine. It rests on three facts.
//
// 1. A routine is only withdrawn over a limit that the survivors fill. So a harmless choice changes
//    nothing unless its routine goes on, in places that the other survivors leave free.
// 2. At best, the routines that would then fit all go on too. More survivors never lose more
//    awards.
// 3. Only the limits that are short of places decide who goes on. So two choices that give the
//    routine the same shape have the same rank if they ask for the same of those places, or if the
//    contest for them has the same winners.
import ./organizer { Limit, Rules, Standing }
import ./outcomes { Outcome, Rank }
import ./places { Need, Tally, needs_of, places }
import ./precedence
import ./routines { Routine }
import ./teams { Team }

// All that an award asks of a routine.
data Shape { size: Text, division: Text, dancers: Int }

// Another routine that needs a place under some limit.
data Rival { index: Int, is_paid_for: Bool }

// What can be hoped for the short routine at `index`.
pub type Prospects {
  rules: read Rules,
  team: read Team,
  with_nobody: read Outcome,
  index: Int,
  taken: Tally = Tally(),  // The places of the other routines that go on.
  shut_out: Map<Int, Routine> = Map(),  // The others that are over a limit, as if they weren't.
  rivals: Map<Limit, List<Rival>> = Map(),  // For each limit whose places the others all want.
  overbooked: Set<Limit> = Set(),  // Those of the limits that are short even without this routine.
  best_ranks: Map<Shape, Rank?> = Map(),
  seen_needs: Set<(Shape, List<Limit>)> = Set(),
  seen_survivors: Set<(Shape, List<Bool>)> = Set(),
}
  claim @rules.is_unambiguous()

pub fn Prospects.new(rules: Rules, team: Team, with_nobody: Outcome, index: Int) -> Prospects {
  proved require rules.is_unambiguous()

  var prospects = Prospects { rules, team, with_nobody, index }
  var demand = Map<Limit, List<Rival>>()
  for other, routine in with_nobody.routines {
    if other == index { continue }
    hopeful = Routine { ..routine, after: rules.classify(team.births(routine.cast)) }
    for need in needs_of(hopeful) {
      demand.get_or_insert(need.limit, [])
        .push(Rival { index: other, is_paid_for: need.is_paid_for })
    }

    prospects.taken.add(places(routine.cast, routine.after))
    if hopeful.after != routine.after { prospects.shut_out[other] = hopeful }
  }

  for limit, rivals in demand {
    allowed = rules.max_entries(limit) else continue
    if rivals.size >= allowed { prospects.rivals[limit] = rivals }
    if rivals.size > allowed { prospects.overbooked.add(limit) }
  }

  prospects
}

// Adds these joiners to the choices that are worth trying, and returns true if it did. The caller
// then has to try them, since any later choice that would rank the same is left out.
//
// Returns false only if they would do harm, or would rank no better than `to_beat` or a choice that
// was added before. `to_beat` must be at least as good as picking nobody.
pub fn Prospects.add_if_promising(edit self, joiners: [Text], to_beat: Rank) -> Bool {
  routine = @with_nobody.routines[@index]
  standing = @rules.classify(@team.births(routine.cast) + @team.births(joiners))
  :qualifies(category) = standing else return false
  shape = Shape {
    size: category.size,
    division: category.division,
    dancers: routine.cast.size + joiners.size,
  }

  if not @best_ranks.has(shape) { @best_ranks[shape] = @best_rank(@recast(joiners, standing)) }
  if not (@best_ranks[shape] is some(rank) and rank < to_beat) { return false }

  asked = places(joiners, standing)
  if not @taken.has_room(@rules, asked) { return false }

  @seen_needs.add((shape, asked.keys().filter(limit => @rivals.has(limit))))
    and @seen_survivors.add((shape, @survivors(@recast(joiners, standing))))
}

fn Prospects.recast(self, joiners: [Text], standing: Standing) -> Routine {
  routine = @with_nobody.routines[@index]
  Routine { ..routine, cast: routine.cast + joiners, after: standing }
}

// Holds the contest for just the places that are short, which is far quicker than a whole outcome.
fn Prospects.survivors(self, recast: Routine) -> List<Bool> {
  var needs = List.filled(@with_nobody.routines.size, List<Need>()), contested = copy @overbooked
  needs[@index] = needs_of(recast).filter(need => @rivals.has(need.limit))
  for need in needs[@index] { contested.add(need.limit) }
  for limit in contested {
    for rival in @rivals[limit] {
      needs[rival.index].push(Need { limit, is_paid_for: rival.is_paid_for })
    }
  }

  precedence.survivors_for(@rules, needs)
}

// Returns the best rank that a choice could have if it gives the routine the shape of `recast`, or
// none if no such choice can win. The joiners' own places are left aside.
fn Prospects.best_rank(self, recast: Routine) -> Rank? {
  needed = places(@with_nobody.routines[@index].cast, recast.after)
  if not @taken.has_room(@rules, needed) { return none }

  var taken = copy @taken, routines = copy @with_nobody.routines
  taken.add(needed)
  routines[@index] = recast
  for other, routine in @shut_out {
    if taken.has_room(@rules, places(routine.cast, routine.after)) { routines[other] = routine }
  }

  best_case = Outcome(@rules, routines)
  if best_case.is_harmless(@with_nobody) { best_case.rank(@index) } else { none }
}
