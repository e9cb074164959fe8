// The data for a regression, which a test can give both to the package and to the plain version.
import moran { Comparison, Fit, Link, Model, Neighbors, Problem, Weighting }
import ./dense { Plain }
import ./fits { strength_of }
import ./maps { Matrix }

pub data Study {
  links: List<Link>,
  values: List<F64>,
  predictors: Matrix = [],
  weighting: Weighting = :average,
}

pub fn Study.neighbors(self) -> Neighbors fails Problem {
  Neighbors.directed(@values.size, @links, @weighting)
}

pub fn Study.fit(self, model: Model) -> Fit fails Problem {
  moran.fit(@neighbors(), @values, @predictors, model)
}

pub fn Study.strength(self, model: Model) -> F64 fails Problem { strength_of(@fit(model)).value }

pub fn Study.compare(self) -> Comparison fails Problem {
  moran.compare(@neighbors(), @values, @predictors)
}

pub fn Study.plain(self, model: Model) -> Plain {
  Plain(maps.weights_of(@values.size, @links, @weighting), @values, @predictors, model)
}
