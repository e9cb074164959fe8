// Plans a sparse Gaussian elimination. Eliminating a place joins all of its neighbors to each
// other, so taking the place that adds the fewest joins first keeps the factors small.
import ./neighbors { Neighbors }

pub data Plan {
  // The step at which each place is eliminated.
  step_of: List<Size>,
  // For each step, the later steps that it's joined to by then, in order.
  later: List<List<Size>>,
}

pub fn plan(neighbors: Neighbors) -> Plan {
  var remaining = Remaining(neighbors)
  while remaining.cheapest() is some(place) { remaining.eliminate(place) }

  var step_of = List<Size>.filled(neighbors.place_count(), 0)
  for step, place in remaining.order { step_of[place] = step }
  later =
    remaining.order.map(place => remaining.joined[place].map(other => step_of[other]).sorted())
  Plan { step_of, later }
}

// A step never reads through the joins of any place but its own. A hub is next to most steps, so
// that would take time in the square of the map's size.
type Remaining {
  // An eliminated place keeps the joins that it had at its step.
  joined: List<Set<Size>>,
  // The sum of each place's own number and of those that it's joined to.
  fingerprints: List<Int>,
  is_eliminated: List<Bool>,
  order: List<Size> = [],
  // About how many joins each place would add, if it went next.
  new_joins: List<Int>,
  // Pairs of that number and a place. Those that are out of date are skipped as they come up.
  queue: Heap<(Int, Int)>,
}

// Links count both ways here, so that the lower and upper factors share one pattern.
fn Remaining.new(neighbors: Neighbors) -> Remaining {
  count = neighbors.place_count()
  var joined = List.filled(count, Set<Size>())
  for place, row in neighbors.rows {
    for member in row.members {
      joined[place].add(member.place)
      joined[member.place].add(place)
    }
  }

  new_joins = joined.map(others => estimate_joins(others.size, 0, 1))
  Remaining {
    queue: Heap.of(List.filled_by(count, place => (new_joins[place], place)), is_before),
    fingerprints: List.filled_by(
      count,
      place => place + joined[place].map(other => Int(other)).sum(),
    ),
    new_joins,
    joined,
    is_eliminated: List.filled(count, false),
  }
}

fn is_before(a: (Int, Int), b: (Int, Int)) -> Bool { a < b }

fn Remaining.cheapest(edit self) -> Size? {
  while @queue.pop(is_before) is some((joins, place)) {
    if not @is_eliminated[place] and @new_joins[place] == joins { return place }
  }

  none
}

// Also eliminates the places that this leaves joined to nothing outside its group, since they add
// no further joins. That saves most of the work on a large map.
fn Remaining.eliminate(edit self, place: Size) {
  group = [place] + @joined[place].keys()
  for member in group {
    for other in group {
      if other != member and @joined[member].add(other) { @fingerprints[member] += other }
    }
  }

  enclosed = group.filter(member => @joined[member].size < group.size)
  border = group.filter(member => @joined[member].size >= group.size)
  for member in enclosed {
    for other in @joined[member].keys() {
      @joined[other].swap_remove(member)
      @fingerprints[other] -= member
    }

    @is_eliminated[member] = true
    @order.push(member)
  }

  @requeue(border)
}

// Works out the cost of each of these places, which have just been joined to each other.
fn Remaining.requeue(edit self, border: [Size]) {
  // Twins have the same joins. Mistaking two places for twins only makes the order a little worse.
  var twins = Map<Int, Int>()
  for member in border { twins.increment(@fingerprints[member]) }

  for member in border {
    twin_count = twins.get(@fingerprints[member]) else panic("every fingerprint was counted")
    outside = @joined[member].size - (border.size - 1)
    @new_joins[member] = estimate_joins(outside, border.size - twin_count, twin_count)
    @queue.push((@new_joins[member], member), is_before)
  }
}

// Rothberg and Eisenstat's approximate mean fill. A set of twins is eliminated together, and shares
// the cost. Its neighbors `inside` the latest border are already joined to each other.
fn estimate_joins(outside: Int, inside: Int, twin_count: Int) -> Int {
  outside * (outside + 2 * inside) / twin_count
}
