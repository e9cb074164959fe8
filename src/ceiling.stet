// Upper bounds on the determinant of I - strength * W, at the strengths between and beyond those
// that have been tried. They hold on any map, as far as the edge of the range.
//
// A ceiling is a parabola that starts from a probe. It's never under the pivots' geometric mean, as
// a multiple of that mean at the probe.
//
// That mean is concave on a two-way map, and above 0 on any map. There the log determinant's second
// and fourth derivatives are never positive, so its own values and slopes are enough to bound it.
import parallel
import ./feedback { Feedback }
import ./jet { Jet }

// A curve is nearly straight if its slope changes by less than this share on its way to 0.
const nearly_straight = 0.01

// The pivots at a strength.
pub type Probe {
  pub readonly strength: F64,
  pub readonly log_determinant: Jet,
  pivots: List<Jet>,
  // Those at its mirror image above 0. It's none where the mean is concave.
  mirrored: List<Jet>?,
}

// Returns none if the strength is out of range, or if the echoes would be too large for a float.
pub fn probe(feedback: Feedback, strength: F64) -> Probe? {
  if is_concave(feedback, strength) {
    pivots = try feedback.pivots(strength)
    return if are_finite(pivots) { Probe(strength, pivots, none) } else { none }
  }

  (below, above) =
    parallel.both_complete(() => feedback.pivots(strength), () => feedback.pivots(-strength))
  (pivots, mirrored) = (try below, try above)
  if are_finite(mirrored) { Probe(strength, pivots, mirrored) } else { none }
}

pub fn is_concave(feedback: Feedback, strength: F64) -> Bool {
  feedback.is_two_way or strength > 0.0
}

fn are_finite(pivots: [Jet]) -> Bool { pivots.all(pivot => pivot.curvature.is_finite()) }

fn Probe.new(strength: F64, take pivots: List<Jet>, take mirrored: List<Jet>?) -> Probe {
  Probe { strength, log_determinant: jet.sum(pivots.map(pivot => pivot.ln())), pivots, mirrored }
}

// Guesses at a strength that's just short of the lower edge. The mirror image's determinant is 0
// at that edge, so it shows the way once it's close enough to be nearly a straight line.
pub fn Probe.just_short_of_edge(self) -> F64? {
  Jet { slope, curvature, .. } = jet.sum((try @mirrored).map(pivot => pivot.ln()))
  bend = (1.0 + curvature / (slope * slope)).abs()
  if bend < nearly_straight {
    min(@strength + (1.0 - bend) / slope, @strength.nextafter(-F64.infinity()))
  } else {
    none
  }
}

// A ceiling that holds as far as the other probe.
pub fn Probe.ceiling_toward(self, feedback: Feedback, other: Probe) -> Jet {
  if @mirrored is some(own) and other.mirrored is some(others) {
    (by_loops, by_eigenvalues) =
      (@ceiling_by_loops(other, own, others), @ceiling_by_eigenvalues(feedback))
    return if by_eigenvalues.curvature < by_loops.curvature { by_eigenvalues } else { by_loops }
  }

  // The log determinant is under the cubic that has its value and its slope at both probes.
  (span, here, there) = (other.strength - @strength, @log_determinant, other.log_determinant)
  overall = 2.0 * ((there.value - here.value) / span - here.slope) / span
  at_first = 3.0 * overall - 2.0 * (there.slope - here.slope) / span
  @concave_ceiling(max(overall, at_first), span)
}

// The ceiling where the log determinant is under a parabola with this curvature, over the span.
fn Probe.concave_ceiling(self, log_curvature: F64, span: F64) -> Jet {
  count = F64(@pivots.size)
  (slope, bend) = (@log_determinant.slope / count, log_curvature / count)
  steepest = max(slope.abs(), (slope + span * bend / 2.0).abs())
  curvature = bend + steepest * steepest * max(0.0, slope * span).exp()

  // The tangent is a ceiling too, and is the better one over a long span.
  Jet { value: 1.0, slope, curvature: if curvature < 0.0 { curvature } else { 0.0 } }
}

// A geometric mean is at most the plain mean, so it's enough to limit each pivot's curvature. A
// pivot is 1 less a sum over loops, each a positive weight times a power of the strength. Below 0
// those terms pull both ways, but above 0 they all pull together. So between two probes, a
// pivot's curvature can't travel further, up and down, than its mirror image's does.
fn Probe.ceiling_by_loops(self, other: Probe, mirrored: [Jet], other_mirrored: [Jet]) -> Jet {
  (span, count) = ((other.strength - @strength).abs(), F64(@pivots.size))
  slope = @log_determinant.slope / count
  var curvatures = 0.0, slope_squares = 0.0, bend_squares = 0.0, highest = 1.0
  for step, pivot in @pivots {
    middle = (pivot.curvature + other.pivots[step].curvature) / 2.0
    travel = (mirrored[step].curvature - other_mirrored[step].curvature).abs()
    curvatures += (middle + travel / 2.0) / pivot.value

    // Over the span, the pivot's slope stays within `bend` of `own_slope`, on average.
    own_slope = pivot.slope / pivot.value
    bend = (middle.abs() + travel / 2.0) / pivot.value * span / 2.0
    slope_squares += (own_slope - slope) * (own_slope - slope)
    bend_squares += bend * bend
    highest = max(highest, 1.0 + (own_slope.abs() + bend) * span)
  }

  // The two means are apart by at least the pivots' variance over twice the highest (Cartwright and
  // Field). Without that, a flat peak would take thousands of probes.
  spread = max(0.0, slope_squares.sqrt() - bend_squares.sqrt())
  Jet { value: 1.0, slope, curvature: (curvatures - spread * spread / highest) / count }
}

// The ceiling by loops is far too high beside the edge if an early pivot's mirror image nearly
// vanishes there, as it does when the heaviest loops are eliminated first. This one is rougher, but
// it doesn't depend on that order.
//
// A step multiplies the determinant by 1 - step * echo for each eigenvalue, whose echo is
// eigenvalue / (1 - strength * eigenvalue). So the mean of the echoes' squared sizes limits the
// curvature. Their sum is the log determinant's curvature, plus twice their real parts' squares.
fn Probe.ceiling_by_eigenvalues(self, feedback: Feedback) -> Jet {
  (near, count) = (-@strength, F64(@pivots.size))

  // The real parts add up to minus the slope, so the limits that `ceiling_beyond` has on how far
  // they go up also limit how far they go down. By size, that's apart from the eigenvalues' own.
  by_rank = 2.0 * F64(feedback.rank_limit) / (max(1.0, near) + near)
  by_size = feedback.squared_size.sqrt() + 1.5 * near * feedback.squared_size
  real_length = min(by_rank, by_size) + @log_determinant.slope

  squares = @log_determinant.curvature + 2.0 * real_length * real_length
  Jet { value: 1.0, slope: @log_determinant.slope / count, curvature: squares / count }
}

// A ceiling that holds as far as `end`, or the edge of the range if that comes first.
//
// The determinant has a factor of 1 - strength * eigenvalue for each eigenvalue.
pub fn Probe.ceiling_beyond(self, feedback: Feedback, end: F64) -> Jet {
  if is_concave(feedback, end) {
    // No eigenvalue is larger than 1, which limits how fast the curvature can fade.
    span = end - @strength
    return @concave_ceiling(@log_determinant.curvature / (1.0 + span.abs()), span)
  }

  // There are two limits. Beside a hub few eigenvalues are large, so one of the two is far below
  // the usual slope.
  (near, far, count) = (-@strength, -end, F64(@pivots.size))

  // No factor grows faster than that of the largest eigenvalue, which is at most 1 and 1 / near.
  by_rank = F64(feedback.rank_limit) / count / (max(1.0, near) + near)

  // The eigenvalues add up to 0. Apart from that sum, the logarithm of each factor has a slope of
  // at most 1.5 times the distance from 0 times the eigenvalue's squared size.
  growth = 0.75 * feedback.squared_size * (far - near) * (far + near)
  by_size = (growth / count).expm1() / (far - near)
  Jet { value: 1.0, slope: -min(by_rank, by_size) }
}
