// The error model's noise, for any carryover. With W as the matrix of weights, it's
//
//     (I - carryover * W) (values - X coefficients)
//
// That filter changes the predictors as well as the values, so the least sum of squares isn't a
// parabola in the carryover. It can have several dips, and some are very narrow.
import math
import ./ceiling { Probe }
import ./jet { Jet }
import ./least_squares { Basis, Solution, length, minus_multiple }
import ./likelihood { Noise, first_distance }

// A sum may be off by this much of all its terms.
const rounding = 1e-15

// `find_under` may overlook a dip that's under the bar by no more than this share of it.
const margin = 2.5e-13

// A series that's still going after this many terms is given up, in favor of a shorter span.
const most_terms = 64

// A trial only speaks for carryovers that are at most this many times nearer to 0.
const widest = 32.0

// A column and its lag, as coordinates along a few axes that span all such columns. So the time
// that a carryover takes to try doesn't depend on the number of places.
data Column { own: List<F64>, lagged: List<F64>, length: F64, gross_lagged: F64 }

pub type Disturbance {
  pub readonly place_count: Size,
  pub readonly is_endless: Bool,
  // The axes of the ordinary model's columns, and what that model leaves unexplained.
  axes: List<Column>,
  residuals: Column,
}

// `lag` multiplies a column by W. The range is endless on a map without loops.
pub fn Disturbance.new(
  basis: Basis,
  outcome: [F64],
  is_endless: Bool,
  lag: fn([F64]) -> List<F64>,
) -> Disturbance {
  residuals = basis.solve(outcome).residuals
  var space = copy basis, columns = List<Column>()
  space.force(residuals)

  // The columns themselves take the first `count` axes. Each lag may add one more, and after those
  // each column has an axis for its speck.
  count = space.size()
  first_speck = 2 * count
  for k, column in basis.axes + [copy residuals] {
    var padded = Column {
      own: List.filled(k, 0.0) + [if k < basis.size() { 1.0 } else { length(residuals) }],
      lagged: space.coordinates_of(lag(column)),
      length: length(column),
      gross_lagged: length(lag(column.map(item => item.abs()))),
    }

    padded.own.grow_to(first_speck + count, 0.0)
    padded.lagged.grow_to(first_speck + count, 0.0)

    // At a limit of the range the filter can wipe out a column, as it does the intercept's at 1. A
    // speck along an axis of its own, smaller than any rounding, keeps every division defined.
    padded.own[first_speck + k] = padded.length * rounding / 100.0
    columns.push(padded)
  }

  if is_endless {
    gross_lengths = List.filled_by(basis.size(), k => basis.gross_of_axis(k))
    drop_stray_lags(edit columns, gross_lengths + [basis.gross_of_residuals(outcome)])
  }

  last = columns.pop() else panic("the residuals are always there")
  Disturbance { place_count: residuals.size, is_endless, axes: columns, residuals: last }
}

// A lag may be a mix of the earlier ones, but for the rounding of the caller's own numbers. An
// endless range would magnify what's left until it passed for a peak, so it's taken away.
fn drop_stray_lags(edit columns: [Column], gross_lengths: [F64]) {
  var lags = Basis()
  for k, gross in gross_lengths {
    edit lagged = columns[k].lagged
    if not lags.add_sums(lagged, [gross]) {
      lagged = minus_multiple(lagged, 1.0, lags.solve(lagged).residuals)
    }
  }
}

fn Column.filtered(self, carryover: F64) -> List<F64> { minus_multiple(@own, carryover, @lagged) }

fn Column.gross_length(self, carryover: F64) -> F64 { @length + carryover.abs() * @gross_lagged }

// Where influence can't come back, the range has no end. But far enough out on either side, the
// filter blends the columns until only rounding tells them apart. Returns that distance from 0.
pub fn Disturbance.horizon(self, side: F64) -> F64 {
  var distance = first_distance
  while distance < 1.0 / rounding and @keeps_apart(side * distance) { distance *= 2.0 }
  distance
}

fn Disturbance.keeps_apart(self, carryover: F64) -> Bool {
  var basis = Basis()
  for axis in @axes {
    if not basis.add_sums(axis.filtered(carryover), [axis.gross_length(carryover)]) { return false }
  }

  @rounding_share(@try_at(carryover)) < 1.0
}

// The length that the noise levels off at, if the range is endless and the noise doesn't grow with
// the carryover. No trial can show this to the last digits, since its rounding does grow.
//
// Far out, a filtered column points along its lag, unless earlier columns cancel that. Then what's
// left of it takes the lag's place. The noise stays finite only if the residuals' lag cancels too.
pub fn Disturbance.level(self) -> F64? {
  if not @is_endless { return none }

  var lags = Basis(), columns = List<Column>(), cancellations = 0
  for axis in @axes {
    var column = copy axis
    while not lags.add_sums(column.lagged, [column.gross_lagged]) {
      // Each one uses up a power of the carryover, so only rounding could make more than the axes.
      cancellations += 1
      if cancellations > @axes.size { return none }
      column = column.with_lag_canceled(lags, columns)
    }

    columns.push(column)
  }

  if lags.add_sums(@residuals.lagged, [@residuals.gross_lagged]) { return none }
  length(lags.solve(@residuals.with_lag_canceled(lags, columns).lagged).residuals)
}

// Takes away the mix of the columns that has this one's lag. The rest is the same at any carryover,
// so it points the same way as a column that's all lag.
fn Column.with_lag_canceled(self, lags: Basis, columns: [Column]) -> Column {
  var rest = copy @own, gross = @length
  for k, amount in lags.solve(@lagged).coefficients {
    rest = minus_multiple(rest, amount, columns[k].own)
    gross += amount.abs() * columns[k].length
  }

  Column { own: List.filled(rest.size, 0.0), lagged: rest, length: 0.0, gross_lagged: gross }
}

// The best fit for one carryover.
pub type Trial {
  carryover: F64,
  // The filtered axes.
  pub readonly basis: Basis,
  // How far the fit has moved from the ordinary one along each axis, and how fast it's moving.
  pub readonly shifts: List<Jet>,
  // The noise's sum of squares.
  pub readonly squares: Jet,
  // How fast the noise changes with the carryover, and how much of that comes from the shifts.
  drift: List<F64>,
  refit: List<F64>,
}

pub fn Trial.noise_length(self) -> F64 { @squares.value.sqrt() }

pub fn Disturbance.try_at(self, carryover: F64) -> Trial {
  var basis = Basis()
  for axis in @axes { basis.force(axis.filtered(carryover)) }
  Solution { coefficients: shifts, residuals: noise } =
    take basis.solve(@residuals.filtered(carryover))

  // The neighbors' disturbances have a part that the filtered axes explain, and a part outside
  // them.
  var next_door = copy @residuals.lagged
  for k, axis in @axes {
    next_door = minus_multiple(next_door, shifts[k], axis.lagged)
  }

  outside = basis.solve(next_door).residuals
  inside = minus_multiple(next_door, 1.0, outside)

  turn = @turn(basis, noise)
  refit = minus_multiple(inside, -1.0, turn)
  rates = basis.solve(refit).coefficients
  Trial {
    carryover,
    basis,
    shifts: List.filled_by(shifts.size, k => Jet { value: shifts[k], slope: -rates[k] }),
    squares: Jet {
      value: math.dot(noise, noise),
      slope: -2.0 * math.dot(noise, outside),
      curvature: 2.0
        * (math.dot(outside, outside) - math.dot(turn, inside) - math.dot(turn, refit)),
    },
    drift: minus_multiple(turn, 1.0, outside),
    refit,
  }
}

// How fast a column has to turn to stay perpendicular to the filtered axes, as the carryover rises.
fn Disturbance.turn(self, filtered: Basis, column: [F64]) -> List<F64> {
  filtered.mix_with_products(@axes.map(axis => math.dot(axis.lagged, column)))
}

// What share of the noise's length could be rounding, at the least, within `radius` of the trial.
pub fn Disturbance.rounding_share(self, trial: Trial, radius: F64 = 0.0) -> F64 {
  nearest = max(0.0, trial.carryover.abs() - radius)
  var terms = @residuals.gross_length(nearest), change = 0.0
  for k, axis in @axes {
    terms += trial.shifts[k].value.abs() * axis.gross_length(nearest)
    change += trial.shifts[k].slope.abs() * axis.gross_length(nearest) * radius
  }

  longest = trial.noise_length() + radius * length(trial.drift)
  rounding * terms / (1.0 + change / terms) / longest
}

// A parabola that's never above the sum of squares, within `radius` of the trial.
//
// If v is perpendicular to the filtered axes, the sum is at least 2 v · noise - v · v, whatever the
// shifts are. This takes for v a series in the distance from the trial. It starts with the noise
// and its drift, and each later term turns the one before. It diverges if a narrow dip is in reach.
fn Disturbance.floor(self, trial: Trial, radius: F64) -> Jet? {
  noise_length = trial.noise_length()
  largest = noise_length + radius * length(trial.drift)
  var term = copy trial.drift, along_refit = 0.0, lengths = 0.0
  for _ in 0..most_terms {
    term = @turn(trial.basis, term).map(item => item * radius)
    along_refit += math.dot(trial.refit, term).abs()
    lengths += length(term)
    if not (radius * length(term) <= largest) { break }
    if radius * length(term) <= F64.epsilon() * noise_length {
      // A parabola that falls almost to 0 is lifted by its own rounding, so it starts a little low.
      return trial.squares - Jet {
        value: 10.0 * rounding * largest * largest,
        curvature: 2.0 * (2.0 * along_refit + lengths * lengths),
      }
    }
  }

  none
}

// Looks between two carryovers for one whose noise is shorter than a bar, by more than rounding.
// The bar is a parabola that starts from `start`.
pub fn Disturbance.find_under(self, bar: Jet, start: F64, end: F64) -> F64? {
  var spans: List<(F64, F64)> = [(start, end)]
  while spans.pop() is some((near, far)) {
    (middle, radius) = ((near + far) / 2.0, (far - near).abs() / 2.0)
    here = bar.moved(middle - start)
    if middle == near or middle == far or here.highest_within(radius) <= 0.0 { continue }

    trial = @try_at(middle)
    noise_length = trial.noise_length() * (1.0 + 2.0 * @rounding_share(trial))
    if noise_length < here.value * (1.0 + margin) { return middle }

    // A floor has its trial's rounding, which would hide a dip that's far nearer to 0.
    is_narrow = middle.abs() <= widest * max(1.0, middle.abs() - radius)
    if is_narrow and @floor(trial, radius) is some(floor) {
      inflation = 1.0 + 2.0 * @rounding_share(trial, radius)
      excess = here.square_within(radius) - floor * (inflation * inflation)
      if excess.highest_within(radius) <= 0.0 { continue }
    }

    spans.push((middle, far))
    spans.push((near, middle))
  }

  none
}

// Rounding is counted as noise, so that it never makes a peak.
pub Disturbance is Noise {
  fn log_likelihood(self, carryover: F64, log_determinant: Jet) -> Jet {
    trial = @try_at(carryover)
    inflation = 1.0 + @rounding_share(trial)
    variance = trial.squares * (inflation * inflation / F64(@place_count))
    log_determinant + likelihood.of_noise(variance, @place_count)
  }

  fn may_exceed(self, height: F64, probe: Probe, ceiling: Jet, end: F64) -> Bool {
    // The search below skips the probe itself, which is all that's left at the very edge.
    if @log_likelihood(probe.strength, probe.log_determinant).value > height { return true }

    // To pass the height, the noise has to be shorter than this multiple of the ceiling.
    count = F64(@place_count)
    at_unit_length = probe.log_determinant + likelihood.of_noise(Jet(1.0 / count), @place_count)
    multiple = ((at_unit_length.value - height) / count).exp()
    @find_under(ceiling * multiple, probe.strength, end) is not none
  }
}
