// The data for a regression, which a test can give both to the package and to the plain version.
import moran { Comparison, Fit, Link, Model, Neighbors, Problem, Weighting }
import random { Rng }
import ./dense { Plain }
import ./fits { strength_of }
import ./maps { Matrix }

pub data Study {
  links: List<Link>,
  values: List<F64>,
  predictors: Matrix = [],
  weighting: Weighting = :average,
}

pub fn Study.neighbors(self) -> Neighbors fails Problem {
  Neighbors.directed(@values.size, @links, @weighting)
}

pub fn Study.fit(self, model: Model) -> Fit fails Problem {
  moran.fit(@neighbors(), @values, @predictors, model)
}

pub fn Study.strength(self, model: Model) -> F64 fails Problem { strength_of(@fit(model)).value }

pub fn Study.compare(self) -> Comparison fails Problem {
  moran.compare(@neighbors(), @values, @predictors)
}

pub fn Study.plain(self, model: Model) -> Plain {
  Plain(maps.weights_of(@values.size, @links, @weighting), @values, @predictors, model)
}

// Whether a scan of the plain version finds nothing more likely than a one-way map's lower edge.
pub fn Study.is_best_at_edge(self, model: Model) -> Bool {
  plain = @plain(model)
  edge = -(1.0 - 1e-9) / dense.radius(plain.weights)
  heights = List.filled_by(40, step => plain.profile(edge * (1.0 - F64(step) / 20.0)))
  heights.all(height => height <= heights[0])
}

// A one-way map of 16 places, and values that come from the model with two predictors.
pub fn one_way(seed: Int, weighting: Weighting, model: Model) -> Study {
  var rng = random.new(seed)
  links = maps.random_links(16, 0.15, edit rng)
  predictors: Matrix = [maps.noise(16, edit rng), maps.noise(16, edit rng)]
  strength = (rng.float() - 0.4) * if weighting is :average { 1.0 } else { 0.1 }
  values = draw_values(maps.weights_of(16, links, weighting), predictors, strength, model, edit rng)
  Study { links, values, predictors, weighting }
}

// The same on a two-way map. The strength is this share of the way from where the echoes stop
// fading to the lower limit.
pub fn two_way(seed: Int, weighting: Weighting, model: Model, share: F64) -> Study {
  var rng = random.new(seed)
  links = maps.both_ways(maps.random_pairs(16, 0.3 + 0.5 * rng.float(), edit rng))
  weights = maps.weights_of(16, links, weighting)
  predictors: Matrix = [maps.noise(16, edit rng), maps.noise(16, edit rng)]
  strength = share * dense.two_way_limit(weights) - (1.0 - share) / dense.radius(weights)
  values = draw_values(weights, predictors, strength, model, edit rng)
  Study { links, values, predictors, weighting }
}

// The first five are one-way maps. The rest are two-way, with echoes that don't fade.
pub fn numbered(number: Int, weighting: Weighting, model: Model) -> Study {
  if number < 5 {
    // Map 4's best carryover is at the edge, so the error model takes the next five.
    one_way(if model is :error { number + 5 } else { number }, weighting, model)
  } else {
    two_way(number, weighting, model, 0.5)
  }
}

fn draw_values(
  weights: Matrix,
  predictors: Matrix,
  strength: F64,
  model: Model,
  edit rng: Rng,
) -> List<F64> {
  trend = List.filled_by(16, i => 1.0 + 2.0 * predictors[0][i] - predictors[1][i])
  noise = maps.noise(16, edit rng).map(item => 0.3 * item)
  (echoes, _) = dense.invert(dense.feedback(weights, strength))
  if model is :error {
    disturbances = dense.times(echoes, noise)
    List.filled_by(16, i => trend[i] + disturbances[i])
  } else {
    dense.times(echoes, List.filled_by(16, i => trend[i] + noise[i]))
  }
}

// Draws values from the lag model on a grid, by letting the echoes die away.
pub fn grid_values(side: Size, influence: F64, predictor: [F64], edit rng: Rng) -> List<F64> {
  links = moran.grid_links(side, side)
  var degrees = List.filled(predictor.size, 0.0)
  for link in links { degrees[link.from] += 1.0 }

  pushes = predictor.map(x => 1.0 + 2.0 * x + rng.normal())
  var values = copy pushes
  for _ in 0..30 {
    var next = copy pushes
    for link in links {
      next[link.from] += influence * values[link.to] / degrees[link.from]
    }

    values = next
  }

  values
}
