// Times refusals on trade networks, where a few large countries make the heaviest loops. It fails
// as soon as one is too slow, or isn't a refusal.
import moran { Link, Model, Neighbors, Problem }
import random
import ./timing { report, time }

type Order = largest_first | smallest_first

data Trade { neighbors: Neighbors, growth: List<F64>, rain: List<F64> }

fn main() {
  for order in Order.all {
    small = trade(200, 177, order)
    time_refusal("200 countries, {order.name}, lag", 2s, () => small.runs_away(:lag))
    time_refusal("200 countries, {order.name}, comparison", 5s, () => {
      moran.compare(small.neighbors, small.growth, [small.rain]).chosen is none
    })

    large = trade(500, 30, order)
    time_refusal("500 countries, {order.name}, lag", 10s, () => large.runs_away(:lag))
  }
}

// Each country trades with all the others, by a flow that differs in the two directions.
fn trade(count: Size, seed: Int, order: Order) -> Trade {
  var rng = random.new(seed), links = List<Link>()
  sizes = List.filled_by(count, _ => (2.0 * rng.normal()).exp()).sorted().reversed()
  places =
    List.filled_by(count, rank => if order is :largest_first { rank } else { count - 1 - rank })
  for from in 0..count {
    for to in 0..count {
      weight = sizes[from] * sizes[to] * rng.normal().exp()
      if from != to {
        links.push(Link { from: places[from], to: places[to], weight })
      }
    }
  }

  rain = List.filled_by(count, _ => rng.normal())
  growth = rain.map(x => x + rng.normal())
  Trade {
    neighbors: Neighbors.directed(count, links, :as_given),
    growth: places.map(rank => growth[rank]),
    rain: places.map(rank => rain[rank]),
  }
}

fn Trade.runs_away(self, model: Model) -> Bool {
  _ = moran.fit(@neighbors, @growth, [@rain], model) catch problem {
    return problem == :runaway_influence
  }

  false
}

fn time_refusal(title: Str, limit: Duration, is_refused: fn() -> Bool fails Problem) {
  refusal = time(is_refused)
  if not refusal.answer { panic("it should have been refused") }
  report(title, refusal.took, limit)
}
