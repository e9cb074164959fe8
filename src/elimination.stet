// Plans a sparse Gaussian elimination. Eliminating a place joins all of its neighbors to each
// other, so taking the place that adds the fewest joins first keeps the factors small.
import ./neighbors { Neighbors }

pub data Plan {
  // The step at which each place is eliminated.
  step_of: List<Size>,
  // For each step, the later steps that it's joined to by then, in order.
  later: List<List<Size>>,
}

pub fn plan(neighbors: Neighbors) -> Plan {
  var remaining = Remaining(neighbors)
  while remaining.cheapest() is some(place) { remaining.eliminate(place) }

  var step_of = List<Size>.filled(neighbors.place_count(), 0)
  for step, place in remaining.order { step_of[place] = step }
  later =
    remaining.order.map(place => remaining.joined[place].map(other => step_of[other]).sorted())
  Plan { step_of, later }
}

type Remaining {
  // An eliminated place keeps the list that it had at its step.
  joined: List<List<Size>>,
  is_eliminated: List<Bool>,
  order: List<Size> = [],
  // About how many entries each place would add to those lists, if it went next.
  new_joins: List<Int>,
  // Pairs of that number and a place. Those that are out of date are skipped as they come up.
  queue: Heap<(Int, Int)>,
  // Scratch space, which is all false between calls.
  is_marked: List<Bool>,
}

// Links count both ways here, so that the lower and upper factors share one pattern.
fn Remaining.new(neighbors: Neighbors) -> Remaining {
  count = neighbors.place_count()
  var joined = List.filled(count, List<Size>())
  for place, row in neighbors.rows {
    for member in row.members {
      joined[place].push(member.place)
      joined[member.place].push(place)
    }
  }

  for edit others in joined {
    others.sort()
    others.dedup()
  }

  new_joins = joined.map(others => estimate_joins(others.size, 0, 1))
  Remaining {
    queue: Heap.of(List.filled_by(count, place => (new_joins[place], place)), is_before),
    new_joins,
    joined,
    is_eliminated: List.filled(count, false),
    is_marked: List.filled(count, false),
  }
}

fn is_before(a: (Int, Int), b: (Int, Int)) -> Bool { a < b }

fn Remaining.cheapest(edit self) -> Size? {
  while @queue.pop(is_before) is some((joins, place)) {
    if not @is_eliminated[place] and @new_joins[place] == joins { return place }
  }

  none
}

// Also eliminates the places that this leaves joined to nothing outside its group, since they add
// no further joins. That saves most of the work on a large map.
fn Remaining.eliminate(edit self, place: Size) {
  group = [place] + @joined[place]
  for member in group { @is_marked[member] = true }
  for member in group { @joined[member].retain(other => not @is_marked[other]) }
  for member in group { @is_marked[member] = false }

  enclosed = group.filter(member => @joined[member].is_empty())
  border = group.filter(member => not @joined[member].is_empty())
  for at, member in enclosed {
    @joined[member] = enclosed[at + 1..] + border
    @is_eliminated[member] = true
    @order.push(member)
  }

  @join_all(border)
}

// Joins each of these places to all the others. None of them is joined to another yet.
fn Remaining.join_all(edit self, border: [Size]) {
  // Twins have the same joins. Mistaking two places for twins only makes the order a little worse.
  fingerprints = border.map(member => @joined[member].sum(other => Int(other)))
  var twins = Map<Int, Int>()
  for fingerprint in fingerprints { twins.increment(fingerprint) }

  for at, member in border {
    twin_count = twins.get(fingerprints[at]) else panic("every fingerprint was counted")
    @new_joins[member] = estimate_joins(@joined[member].size, border.size - twin_count, twin_count)
    @queue.push((@new_joins[member], member), is_before)
    @joined[member].extend(border[..at])
    @joined[member].extend(border[at + 1..])
  }
}

// Rothberg and Eisenstat's approximate mean fill. A set of twins is eliminated together, and shares
// the cost. Its neighbors `inside` the latest border are already joined to each other.
fn estimate_joins(outside: Int, inside: Int, twin_count: Int) -> Int {
  outside * (outside + 2 * inside) / twin_count
}
