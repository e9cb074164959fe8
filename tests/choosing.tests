// Worked examples of telling spillover from shared noise. Their numbers came with the requirements.
import moran { Estimate, Neighbors, ResidualTest }
import ./maps

fn floats(numbers: [Int]) -> List<F64> { numbers.map(number => F64(number)) }

const harvest = floats([31, 34, 33, 32, 35, 24, 23, 25, 29, 29, 21, 21, 25, 32, 22, 20])
const fertilizer = floats([3, 4, 4, 5, 6, 0, 1, 3, 1, 2, 0, 1, 0, 4, 0, 0])

fn field() -> Neighbors { maps.grid(4) }

fn show(numbers: [F64], digits: Size = 4) -> Text {
  numbers.map(number => number.to_fixed(digits)).join(" ")
}

fn with_error(estimate: Estimate) -> Text { show([estimate.value, estimate.standard_error]) }

fn summary(found: ResidualTest) -> Text {
  show([found.score, found.expected, found.deviation, found.p_value()])
}

test "the harvest has an ordinary fit" {
  fit = moran.fit(field(), harvest, [fertilizer], :ordinary)
  expect with_error(fit.effects[0].coefficient) == "2.2429 0.3024"
  expect show([fit.intercept.value, fit.noise, fit.log_likelihood]) == "22.4838 2.3764 -36.5524"
}

test "the harvest's residuals look alike" {
  expect summary(moran.test_residuals(field(), harvest, [fertilizer]))
    == "0.5387 -0.0819 0.1829 0.0007"
}

test "the harvest's neighbors share their noise" {
  fit = moran.fit(field(), harvest, [fertilizer], :error)
  expect fit.carryover.map(with_error) == "0.8522 0.1198"
  expect with_error(fit.effects[0].coefficient) == "1.8609 0.1724"
  expect show([fit.intercept.value, fit.noise, fit.residuals[0], fit.log_likelihood])
    == "23.3382 1.3484 0.4963 -30.3231"
}
