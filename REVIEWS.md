# Reviews

## 2027-01-09, at b05e781

One bug was found, in the regression. None was found in watch lists.

### Bug: with an isolated place, the effects can depend on where the values have their zero

**Input.** There are three streets of four houses, and one house that stands alone. The predictor is the same along each street, and the weights are averaged.

```stet
import moran { Link, Neighbors }

fn main() {
  links = [0, 1, 2, 4, 5, 6, 8, 9, 10].map(from => Link { from, to: from + 1 })
  celsius = [10, 11, 13, 14, 15, 14, 12, 11, 13, 15, 16, 16, 13]
  width = [1, 1, 1, 1, 2, 2, 2, 2, 3, 3, 3, 3, 2].map(n => F64(n))
  for zero in [0.0, 273.15] {
    values = celsius.map(n => F64(n) + zero)
    effects = moran.fit(Neighbors.mutual(13, links), values, [width], :durbin).effects[0]
    Console.print("{effects.direct.value} {effects.spillover.value} {effects.spillover.p_value()}")
  }
}
```

**The right answer** is the same effects both times, or the same refusal. README.md says that Celsius and kelvins differ only with `:as_given` weights ("Averaged weights don't have that trouble"), and that isolated places get an intercept of their own in each model. Nor can this data tell a house's own width from its neighbors'. Without the lone house, the fit is refused as `:redundant_predictor(0)`.

**What it did.** It returned a significant spillover with no warning, and `isolated_offset` was none.

| Values | Direct | Spillover | Spillover's p-value | Total |
|-|-:|-:|-:|-:|
| Celsius | 3.84 | -2.30 | 0.019 | 1.54 |
| Kelvins | 71.40 | -63.30 | 0.0006 | 8.10 |

These inputs go wrong in the same way, all with averaged weights:
- **A school.** There are 20 classes of 20, in which each pupil names three classmates, and one more pupil with no links. The predictor is the teacher's years of experience, from 1 to 20. Its true direct effect is 0.5, with no spillover, and the noise has a deviation of 5 and a carryover of 0.4. Durbin found a spillover at 5% in 9 of 200 schools. With 100 added to every score it found one in **198 of 200**, and the median direct effect went from 0.52 to 3.88.
- **A river.** Each of places 1 to 9 has a one-way link to the one before. The values are 10, 12, 13, 13, 12, 13, 15, 17, 18, 18, and the predictor is the place's number. Durbin's spillover is 3.67 (p = 0.07), and in kelvins it's 109.87 (p = 0.03).
- **The lag model.** Take the streets, with a predictor that's 1 at the lone house and 0 elsewhere. Its direct effect is 15.28 (p = 0.04), and in kelvins it's 337.29, though that house is just 0.33 below the others' mean. NOTES.md doesn't allow for this case either.

### Gaps for the owner to decide

README.md or NOTES.md names each of these, so none is counted as a bug.
- **Few groups give false spillovers.** In fully linked classes of 30, with a real direct effect and no influence, the lag model's spillover was significant at 5% in 134 of 400 studies of 3 classes. It was 93 of 400 with 5 classes, and still 37 with 20. README.md only calls those p-values "rough".
- **With `:as_given` weights, the zero decides the spillover.** On README.md's field of 4 by 4, the lag model's is 0.31. It's 2.47 with 27 taken from each value, and 0.003 with 273.15 added.
- **`compare` passes over a model that overflows, even if it's the true one.** On a one-way chain of 5,000 built with an influence of -1.5, lag and Durbin were refused as `:overflow`, and the error model was chosen. Such data is unlikely.
- **Small p-values from `test_residuals` need normal noise.** On grids of 100 with independent yes-or-no values, 3% of them yes, 21 of 1,910 had a p-value under 0.001. The rate at 0.05 was right.
- **`local` never gives up.** On 400 places, a level of 0.001 took 0.4 s and one of 0.00001 took 42 s. A significant hub with 1,000 neighbors among 10,000 places took 39 s with the default options, or 0.02 s alone on a watch list.
- **A run of watched places gets one core.** On a grid of 300 by 300, with Bonferroni's correction and four cores, 1,000 places in a run took 38 s. A list spread over the top and the bottom got through its reshuffles three times as fast.

### What else was tried
- **Watch lists,** on 1,500 maps of 4 to 7 places with ties, repeats, empty lists and isolated places. Labels and cutoffs matched a separate calculation, and p-values were within 6% of trying every arrangement, or were upper bounds. Negative and huge numbers were refused rightly, and maps of 0 and 1 places worked. On normal, skewed and yes-or-no noise, a list of six had a fluke on at most 5.4% of 2,000 grids.
- **`compare` and `test_residuals`,** on about 4,000 small maps of 17 kinds, such as nearest neighbors, rivers, rings, stars, classes and very uneven weights. Likelihoods, the best influence or carryover and its error, the lag model's effects and the residuals' moments matched a separate version on full matrices. Renumbering the places changed nothing. Adding 273.15 to the values changed only the intercept, apart from the bug above.
- **Speed and panics,** on those kinds with up to 20,000 places, and with panels, trends, seasons, random walks and 60 predictors. No fit panicked or took over 4 s.
- README.md's three programs print what it shows.
