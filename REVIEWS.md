# Reviews

## 2027-01-09, at b05e781

One bug was found, in the regression. None was found in watch lists.

### Bug: with an isolated place, the effects can depend on where the values have their zero

**Input.** There are three streets of four houses, and one house that stands alone. The predictor is the same along each street, and the weights are averaged.

```stet
import moran { Link, Neighbors }

fn main() {
  links = [0, 1, 2, 4, 5, 6, 8, 9, 10].map(from => Link { from, to: from + 1 })
  celsius = [10, 11, 13, 14, 15, 14, 12, 11, 13, 15, 16, 16, 13]
  width = [1, 1, 1, 1, 2, 2, 2, 2, 3, 3, 3, 3, 2].map(n => F64(n))
  for zero in [0.0, 273.15] {
    values = celsius.map(n => F64(n) + zero)
    effects = moran.fit(Neighbors.mutual(13, links), values, [width], :durbin).effects[0]
    Console.print("{effects.direct.value} {effects.spillover.value} {effects.spillover.p_value()}")
  }
}
```

**The right answer** is the same effects both times, or the same refusal. README.md says that Celsius and kelvins differ only with `:as_given` weights ("Averaged weights don't have that trouble"), and that isolated places get an intercept of their own in each model. Nor can this data tell a house's own width from its neighbors'. Without the lone house, the fit is refused as `:redundant_predictor(0)`.

**What it did.** It returned a significant spillover with no warning, and `isolated_offset` was none.

| Values | Direct | Spillover | Spillover's p-value | Total |
|-|-:|-:|-:|-:|
| Celsius | 3.84 | -2.30 | 0.019 | 1.54 |
| Kelvins | 71.40 | -63.30 | 0.0006 | 8.10 |

These inputs go wrong in the same way, all with averaged weights:
- **A school.** There are 20 classes of 20, in which each pupil names three classmates, and one more pupil with no links. The predictor is the teacher's years of experience, from 1 to 20. Its true direct effect is 0.5, with no spillover, and the noise has a deviation of 5 and a carryover of 0.4. Durbin found a spillover at 5% in 9 of 200 schools. With 100 added to every score it found one in **198 of 200**, and the median direct effect went from 0.52 to 3.88.
- **A river.** Each of places 1 to 9 has a one-way link to the one before. The values are 10, 12, 13, 13, 12, 13, 15, 17, 18, 18, and the predictor is the place's number. Durbin's spillover is 3.67 (p = 0.07), and in kelvins it's 109.87 (p = 0.03).
- **The lag model.** Take the streets, with a predictor that's 1 at the lone house and 0 elsewhere. Its direct effect is 15.28 (p = 0.04), and in kelvins it's 337.29, though that house is just 0.33 below the others' mean. NOTES.md doesn't allow for this case either.

### Gaps for the owner to decide

README.md or NOTES.md names each of these, so none is counted as a bug.
- **Few groups give false spillovers.** In fully linked classes of 30, with a real direct effect and no influence, the lag model's spillover was significant at 5% in 134 of 400 studies of 3 classes. It was 93 of 400 with 5 classes, and still 37 with 20. README.md only calls those p-values "rough".
- **With `:as_given` weights, the zero decides the spillover.** On README.md's field of 4 by 4, the lag model's is 0.31. It's 2.47 with 27 taken from each value, and 0.003 with 273.15 added.
- **`compare` passes over a model that overflows, even if it's the true one.** On a one-way chain of 5,000 built with an influence of -1.5, lag and Durbin were refused as `:overflow`, and the error model was chosen. Such data is unlikely.
- **Small p-values from `test_residuals` need normal noise.** On grids of 100 with independent yes-or-no values, 3% of them yes, 21 of 1,910 had a p-value under 0.001. The rate at 0.05 was right.
- **`local` never gives up.** On 400 places, a level of 0.001 took 0.4 s and one of 0.00001 took 42 s. A significant hub with 1,000 neighbors among 10,000 places took 39 s with the default options, or 0.02 s alone on a watch list.
- **A run of watched places gets one core.** On a grid of 300 by 300, with Bonferroni's correction and four cores, 1,000 places in a run took 38 s. A list spread over the top and the bottom got through its reshuffles three times as fast.

### What else was tried
- **Watch lists,** on 1,500 maps of 4 to 7 places with ties, repeats, empty lists and isolated places. Labels and cutoffs matched a separate calculation, and p-values were within 6% of trying every arrangement, or were upper bounds. Negative and huge numbers were refused rightly, and maps of 0 and 1 places worked. On normal, skewed and yes-or-no noise, a list of six had a fluke on at most 5.4% of 2,000 grids.
- **`compare` and `test_residuals`,** on about 4,000 small maps of 17 kinds, such as nearest neighbors, rivers, rings, stars, classes and very uneven weights. Likelihoods, the best influence or carryover and its error, the lag model's effects and the residuals' moments matched a separate version on full matrices. Renumbering the places changed nothing. Adding 273.15 to the values changed only the intercept, apart from the bug above.
- **Speed and panics,** on those kinds with up to 20,000 places, and with panels, trends, seasons, random walks and 60 predictors. No fit panicked or took over 4 s.
- README.md's three programs print what it shows.

## 2027-01-09, at acf3dba

This second review looked where the one above didn't. It found two more bugs, both on one-way maps. The bug above is still open.

### Bug: a refusal on a small trade network can take ten minutes

**Input.** There are 200 countries, listed from the largest down, and each trades with all the others. The weights are the flows as given, which differ in the two directions. The values have no influence in them.

```stet
import moran { Link, Neighbors }
import random

fn main() {
  count = 200
  var rng = random.new(177), links = List<Link>()
  sizes = List.filled_by(count, _ => (2.0 * rng.normal()).exp()).sorted().reversed()
  for from in 0..count {
    for to in 0..count {
      weight = sizes[from] * sizes[to] * rng.normal().exp()
      if from != to { links.push(Link { from, to, weight }) }
    }
  }

  rain = List.filled_by(count, _ => rng.normal())
  growth = rain.map(x => x + rng.normal())
  _ = moran.fit(Neighbors.directed(count, links, :as_given), growth, [rain])
}
```

**The right answer** is `:runaway_influence`, in a few seconds at most. README.md says that a best fit at the lower edge "takes several times as long as usual", and the usual time for such a network of 200 is under 0.1 s. The same data gets the same refusal quickly if the places are numbered from the other end.

**What it did.** It gave that refusal, but took about 150 times as long as it needed to.

| Places | Seed | Largest first, as above | The same data, smallest first |
|-:|-:|-:|-:|
| 200 | 177 | 41 s | 0.3 s |
| 500 | 30 | **579 s** | 3.9 s |

`compare` took 90 s on the first. Of seeds 0 to 299 with 200 places, five were refused, and each of those took over 20 s on a busy machine. On unsorted networks of 150, the error and Durbin models had slow refusals too, of 2 to 6 s.

### Bug: a carryover that only ties with the edge is returned, depending on the units

**Input.** Four people follow person 0, one of whom follows person 1 too, and person 0 follows person 1. The one-way links are 0→1, 2→0, 3→0, 3→1, 4→0 and 5→0, with averaged weights. The values are 3, 3, 9, 4, 8, 8, there's no predictor, and the model is `:error`.

**The right answer** is `:runaway_influence`, and `compare` should choose none. NOTES.md refuses a carryover on a map without loops if the likelihood levels off as it grows, and one that isn't more likely than the edge. In 80-digit arithmetic, the log likelihood is -6.17315552657931122 at 9.2, and it levels off at that same number in both directions.

**What it did.** It returned a carryover of 9.2, with a standard error of 82, and `compare` chose the error model. With every value multiplied by 10, it refused the fit and chose none.

The harm is small, since the error is so wide. I only saw it on networks of 6 to 20 places where all links lead to two of them.

### Gaps for the owner to decide

Each of these follows from a rule in README.md or NOTES.md, so none is counted as a bug.
- **A yes-or-no predictor for each class gives a false spillover every time.** I took 40 fully linked classes of 25 to 32, each with its own level, and a predictor with a direct effect of 1 and no influence. The lag model's spillover was about -0.95, and significant in 100 of 100 studies. `compare` chose the error model in 98 and lag in 2, and never the true, ordinary one. In 20 classes of 20 where each pupil names three classmates, the spillover was significant in 70 of 200 studies. That's how maximum likelihood behaves, but such studies are common, and README.md only warns of "a few groups".
- **Unusual isolated places make `overall` find a likeness.** On a grid of 400 with pure noise, plus 40 isolated places that are 5 deviations lower, it was significant at 5% on 84 of 200 maps. With 100 such places it was on all 200. `test_residuals` with no predictors wasn't misled by the 40.
- **With `:as_given` weights, Durbin depends on the predictors' zero too.** README.md only warns of the values'. On its field of 4 by 4, adding 273.15 to the fertilizer takes the spillover from 0.96 to 2.77.
- **The lag model refuses a fit that's only exact beyond its range.** A two-way ring of six with the values 2, 1, -1, -2, -1, 1 is exact at an influence of 2, and fails with `:no_noise`. Adding 0.000001 to the last value gives an influence of 0.78. NOTES.md refuses any exact fit, but README.md promises a best fit unless it's exact at a limit. Such data is unlikely.

### What else was tried
All of this went through a separate project that got the package by `stet add`. It used 19 kinds of map, such as distance weights, trade, citations, followers, chains of command, couples, households and wind.
- **Errors and effects,** in 4,743 error, lag and Durbin fits. Every estimate, standard error, p-value and residual matched a separate version on full matrices with 50 digits.
- **Changes that shouldn't matter,** in 40,000 comparisons on 8 to 600 places, with counts, yes-or-no and skewed values. I renumbered the places, reordered the predictors and changed all the units. Only the two bugs above showed, apart from rounding and one `:overflow` that came and went on 8 places, as NOTES.md allows for a flat peak.
- **`overall` and `local`,** on 1,967 maps of 4 to 6 places, with ties, one-way links, both weightings and units from 1e-200 to 1e200. Scores and p-values matched trying every arrangement in exact fractions. On noise over ten kinds of network, `overall` had a false alarm about 5 times in 100, and `local` had fewer, even with `enough_matches` as low as 1.
- **Speed,** on 16 of those kinds, with up to 100,000 places for trees, couples and households. No fit there panicked or took over 2.5 s.
