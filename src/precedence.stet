// Chooses the routines that go on, when too many need a place under the same limit.
//
// Each such limit has a queue: first the routines that paid for a place, and then those that newly
// ask for one, both in the coach's order. A routine goes on unless those ahead of it take all the
// places. Routines that each wait for the next form a *ring*, which the queues alone can't settle.
import graph
import ./organizer { Limit, Rules }
import ./places { Need, Tally }

// `lost` has the limits whose places all went to routines that were ahead of this one.
pub data Ruling { goes_on: Bool, lost: Set<Limit> = Set() }

// A routine is known by its index in the coach's order. Only the limits that are short of places
// are kept.
type Contest { needs: List<List<Need>>, places_left: Map<Limit, Int> }

fn Contest.new(rules: Rules, take needs: List<List<Need>>) -> Contest {
  places_left = Tally.of(needs).exceeded(rules)
  for edit own in needs { own.retain(need => places_left.has(need.limit)) }
  Contest { needs, places_left }
}

data Queue { paid: List<Int> = [], asking: List<Int> = [] }

fn Queue.in_order(self) -> List<Int> { @paid + @asking }

// `routines` must be in the coach's order.
fn Contest.queues(self, routines: [Int]) -> Map<Limit, Queue> {
  var queues = Map<Limit, Queue>()
  for routine in routines {
    for need in @needs[routine] {
      edit queue = queues.get_or_insert(need.limit, Queue {})
      if need.is_paid_for { queue.paid.push(routine) } else { queue.asking.push(routine) }
    }
  }

  queues
}

// Splits routines into rings and single routines. Each group comes after those that it waits for.
fn Contest.groups(self, routines: [Int], queues: Map<Limit, Queue>) -> List<List<Int>> {
  var waits = List<(Int, Int)>()
  for limit, queue in queues {
    // A routine that has a place whatever happens waits for nobody. The others wait for all those
    // ahead, and only the first of them needs to name them all.
    line = queue.in_order()
    first_unsure = @places_left[limit]
    for position in first_unsure..line.size {
      from = if position == first_unsure { 0 } else { position - 1 }
      for ahead in line[from..position] { waits.push((line[position], ahead)) }
    }
  }

  graph.strongly_connected_components(routines, waits).map(group => group.sorted())
}

// Returns the first routine that can go on without a place that another has paid for, or if there's
// none, the first of all.
fn Contest.winner(self, group: [Int], queues: Map<Limit, Queue>) -> Int {
  group.first_where(routine => @needs[routine].all(need => {
    need.is_paid_for or queues[need.limit].paid.size < @places_left[need.limit]
  })) else group[0]
}

// Gives out the places, and says which routines go on.
fn Contest.survivors(take self, all_routines: List<Int>) -> List<Bool> {
  var survives = List.filled(all_routines.size, false)
  var unsettled: List<List<Int>> = [all_routines]
  while unsettled.pop() is some(group) {
    hopeful = group.filter(routine => @needs[routine].all(need => @places_left[need.limit] > 0))
    queues = @queues(hopeful)
    parts = @groups(hopeful, queues)
    if parts.size == 1 {
      winner = @winner(hopeful, queues)
      survives[winner] = true
      for need in @needs[winner] { @places_left[need.limit] -= 1 }
      unsettled.push(hopeful.filter(routine => routine != winner))
    } else {
      unsettled.append(parts.reversed())
    }
  }

  survives
}

// Says just which routines go on, given their needs.
pub fn survivors_for(rules: Rules, take needs: List<List<Need>>) -> List<Bool> {
  all_routines = List.filled_by(needs.size, routine => routine)
  Contest(rules, needs).survivors(all_routines)
}

// Rules on each routine, given its needs.
pub fn rulings_for(rules: Rules, take needs: List<List<Need>>) -> List<Ruling> {
  all_routines = List.filled_by(needs.size, routine => routine)
  contest = Contest(rules, needs)
  var rulings = (copy contest).survivors(all_routines).map(goes_on => Ruling { goes_on })
  for limit, queue in contest.queues(all_routines) {
    var places_left = contest.places_left[limit]
    for routine in queue.in_order() {
      if places_left == 0 { rulings[routine].lost.add(limit) }
      if rulings[routine].goes_on { places_left -= 1 }
    }
  }

  rulings
}
