// Upper bounds on the determinant of I - influence * W, at the negative influences between and
// beyond those that have been tried. They hold on any map, while the echoes fade.
//
// A ceiling is a parabola that starts from a probe. It's never under the pivots' geometric mean, as
// a multiple of that mean at the probe.
import parallel
import ./feedback { Feedback }
import ./jet { Jet }

// The pivots at an influence of 0 or less, and at its mirror image above 0.
pub type Probe {
  pub readonly influence: F64,
  pub readonly log_determinant: Jet,
  pivots: List<Jet>,
  mirrored: List<Jet>,
}

// Returns none if the echoes wouldn't fade, or would grow too large for a float first.
pub fn probe(feedback: Feedback, influence: F64) -> Probe? {
  (below, above) =
    parallel.both_complete(() => feedback.pivots(influence), () => feedback.pivots(-influence))
  (pivots, mirrored) = (try below, try above)
  if not mirrored.all(pivot => pivot.curvature.is_finite()) { return none }
  Probe { influence, log_determinant: jet.sum(pivots.map(pivot => pivot.ln())), pivots, mirrored }
}

// A ceiling that holds as far as the other probe.
//
// A geometric mean is at most the plain mean, so it's enough to limit each pivot's curvature. A
// pivot is 1 less a sum over loops, each a positive weight times a power of the influence. Below 0
// those terms pull both ways, but above 0 they all pull together. So between two probes, a
// pivot's curvature can't travel further, up and down, than its mirror image's does.
pub fn Probe.ceiling_toward(self, other: Probe) -> Jet {
  (span, count) = ((other.influence - @influence).abs(), F64(@pivots.size))
  slope = @log_determinant.slope / count
  var curvatures = 0.0, slope_squares = 0.0, bend_squares = 0.0, highest = 1.0
  for step, pivot in @pivots {
    middle = (pivot.curvature + other.pivots[step].curvature) / 2.0
    travel = (@mirrored[step].curvature - other.mirrored[step].curvature).abs()
    curvatures += (middle + travel / 2.0) / pivot.value

    // Over the span, the pivot's slope stays within `bend` of `own_slope`, on average.
    own_slope = pivot.slope / pivot.value
    bend = (middle.abs() + travel / 2.0) / pivot.value * span / 2.0
    slope_squares += (own_slope - slope) * (own_slope - slope)
    bend_squares += bend * bend
    highest = max(highest, 1.0 + (own_slope.abs() + bend) * span)
  }

  // The two means are apart by at least the pivots' variance over twice the highest (Cartwright and
  // Field). Without that, a flat peak would take thousands of probes.
  spread = max(0.0, slope_squares.sqrt() - bend_squares.sqrt())
  Jet { value: 1.0, slope, curvature: (curvatures - spread * spread / highest) / count }
}

// A ceiling that holds as far as `end`, or the lower edge of the range if that comes first.
//
// The determinant has a factor of 1 - influence * eigenvalue for each eigenvalue, which gives two
// limits. Beside a hub few eigenvalues are large, so one of the two is far below the usual slope.
pub fn Probe.ceiling_beyond(self, feedback: Feedback, end: F64) -> Jet {
  (near, far, count) = (-@influence, -end, F64(@pivots.size))

  // No factor grows faster than that of the largest eigenvalue, which is at most 1 and 1 / near.
  by_rank = F64(feedback.rank_limit) / count / (max(1.0, near) + near)

  // The eigenvalues add up to 0. Apart from that sum, the logarithm of each factor has a slope of
  // at most 1.5 times the distance from 0 times the eigenvalue's squared size.
  growth = 0.75 * feedback.squared_size * (far - near) * (far + near)
  by_size = (growth / count).expm1() / (far - near)
  Jet { value: 1.0, slope: -min(by_rank, by_size) }
}
