# moran

Do neighbors look alike? This Stet package measures spatial autocorrelation over any neighbor relation, on a map or a network. You give it a value for each place, weighted links and a random number generator.

| Call | What it gives you |
|-|-|
| `moran.overall` | Moran's I for the whole map, and its p-value from reshuffles |
| `moran.local` | One label for each place: a hot spot, a cold spot, a local exception, not significant or isolated |
| `moran.fit` | A regression in which neighbors influence one another, with direct and spillover effects |

## A first program

Add the package to your project with `stet add PATH_TO_THIS_FOLDER geo/moran`.

```stet
import geo/moran { Neighbors }
import random

fn main() {
  // The harvest of each plot in a field, and the fertilizer that it got.
  harvest = [
    9.1, 9.6, 8.2, 5.3, 4.9,
    9.4, 9.9, 8.8, 4.6, 5.2,
    8.0, 8.7, 7.5, 5.0, 3.6,
    5.5, 4.8, 5.4, 3.1, 3.9,
    4.2, 5.1, 3.4, 3.8, 2.9,
  ]

  fertilizer: List<F64> = [
    3.0, 4.0, 3.0, 1.0, 2.0,
    4.0, 4.0, 4.0, 0.0, 2.0,
    3.0, 4.0, 3.0, 1.0, 0.0,
    1.0, 0.0, 2.0, 0.0, 1.0,
    1.0, 2.0, 0.0, 1.0, 0.0,
  ]

  neighbors = Neighbors.mutual(25, moran.grid_links(5, 5, :sides_and_corners))
  var rng = random.new(1)

  overall = moran.overall(neighbors, harvest, edit rng)
  Console.print("I = {overall.score.to_fixed(2)}, p = {overall.p_value()}")

  local = moran.local(neighbors, harvest, edit rng)
  Console.print("hot spots: {local.labeled(:hot_spot)}, isolated: {local.isolated}")

  effects = moran.fit(neighbors, harvest, [fertilizer]).effects[0]
  Console.print("direct: {effects.direct.value.to_fixed(2)}")
  Console.print("spillover: {effects.spillover.value.to_fixed(2)}")
}
```
```text
I = 0.74, p = 0.0002
hot spots: [0, 1, 5, 6], isolated: []
direct: 0.93
spillover: 1.46
```

[demo/main.stet](demo/main.stet) draws a town's hot spots, and recovers a known spillover. Build it with `stet build demo/main.stet -o tmp/demo`.

## Neighbors

Places are numbered from 0. `Link { from: 0, to: 3, weight: 2.5 }` makes place 3 a neighbor of place 0, and the weight is 1 if you leave it out. `Neighbors.mutual(place_count, links)` takes each link both ways, and `Neighbors.directed` one way. Each place's weights are scaled to add up to 1, unless you pass `:as_given` as a third argument.

Bad input, such as a NaN, a negative weight or a repeated link, fails with a `moran.Problem` that says where it is.

## Labels

| `local.places[i].label` | The place's value | Its neighbors' mean |
|-|-|-|
| `:hot_spot` | above the map's mean | significantly above it |
| `:cold_spot` | below | significantly below |
| `:high_among_low` | above | significantly below |
| `:low_among_high` | below | significantly above |
| `:not_significant` | any | could be chance |
| `:isolated` | any | it has no neighbors |

A place's `evidence` has its local Moran's I and its two-sided p-value, from reshuffles of every value but its own. It's declared if that's no more than `local.cutoff`, which is the level after correcting for the number of places tested. A place whose label is in doubt gets as many reshuffles as it takes, so a lone spot on a large map isn't missed for want of them. A declared place's p-value is often just an upper bound. Raise `reshuffles` for a tighter one.

| `moran.LocalOptions`, the fourth argument | Default | Meaning |
|-|-|-|
| `level` | 0.05 | The error rate that you accept |
| `correction` | `:false_discovery_rate` | Limits the expected share of flukes among the declared places, which assumes that the tests are independent or positively related. `:bonferroni` limits the chance of any fluke, with no such assumption |
| `enough_matches` | 50 | A place is done once this many reshuffles have matched its real neighbors. 50 gives a p-value to about 14% |
| `reshuffles` | 10,000 | The fewest that a place gets otherwise |

## Regression

`moran.fit(neighbors, values, predictors)` fits the spatial lag model by maximum likelihood:

    value = influence × neighbors' values + intercept + coefficients × predictors + noise

Pass `:durbin` as a fourth argument to add the neighbors' predictors. Isolated places get an intercept of their own, so on a map with islands the fit differs from the textbook's.

With `:as_given` weights, the fit depends on where the values have their zero, so Celsius and kelvins give different answers. Averaged weights don't have that trouble.

A coefficient isn't a predictor's effect here, because a change echoes through the neighbors. So read `fit.effects[k]`. Raising predictor k by 1 at one place changes that place by `direct`, and all the others together by `spillover`, on average. Each is an `Estimate` with a `value`, a `standard_error` and a `p_value()`. The errors assume many places, and normal noise of one size.

### The range of the influence

The influence stays below the first value above 0 at which the model has no single solution. With averaged weights that's 1, unless one-way links lead from everywhere to isolated places. How far it may go below 0 depends on the map:

- **A two-way map** is one where every link has a reverse of exactly the same weight, as given. That's every `mutual` map, and a `directed` one that lists each link from both ends. There the influence stays above the first value below 0 at which the model has no single solution. For classes of 4 with averaged weights that's -3, and for classes of 30 it's -29. There's always a best fit inside this range.
- **On any other map,** it may go only as far below 0 as above, which is as far as its echoes fade. If no influence inside is more likely than that lower edge, `fit` fails with `:runaway_influence`.

`fit` returns the most likely influence in the range, even where one-way loops give the likelihood several peaks. Log likelihoods within 1e-12 for each place count as tied. A higher peak can be missed on only one kind of map: one with long one-way chains, where the influence would multiply a change by more than a float can hold, about 1e308. The search may take that point for the edge.

With only a few groups, such as classes, the influence's standard error is rough, however many places each group has. So are the p-values that depend on it.

## Speed

These times are from [bench/main.stet](bench/main.stet) on four cores, for grids with eight neighbors to a place.

| Places | `overall` | `local` | `fit` | Memory |
|-:|-:|-:|-:|-:|
| 1,000 | 0.03 s | 0.03 s | 0.02 s | 6 MB |
| 10,000 | 0.3 s | 0.3 s | 0.5 s | 60 MB |
| 100,000 | 3 s | 5 s | 19 s | 0.7 GB |

`local` can cost much more. A place that's declared alone, or with `:bonferroni`, needs 2 × `enough_matches` × places ÷ `level` reshuffles, and each deals a value to all of its neighbors. Each of these took about a minute, and the time falls in step with `enough_matches`:
- `:bonferroni` on 10,000 places.
- One significant hub with 1,000 neighbors, among 10,000 places, with the default options.
- A `level` of 0.00001 on 400 places.

On a network with no geography, `fit` grows with the cube of the size: 3,000 places with five random links each took about a minute. A few hubs don't slow it much, which [bench/shapes.stet](bench/shapes.stet) checks. On a map that isn't two-way, a best fit at the lower edge, or a very flat one near it, takes several times as long as usual.

## What's proved, and what's tested

The proofs are about calls that return, and assume the claims of Stet's own libraries. It isn't proved that a call ends, and a tiny `level` can keep `local` reshuffling for a very long time.

**Neighbors**
- Proved: a place's neighbors are exactly those that a link of positive weight joins it to, one way with `directed` and either way with `mutual`. So a place is isolated exactly when it has no such link. No place is its own neighbor, or has the same one twice.
- Proved: a link with an unknown place or a bad weight is refused. Among links of positive weight, so are one from a place to itself, a repeat, and a `mutual` pair whose two weights differ. Other links are accepted, or fail with `:overflow`.
- Proved: a `directed` map counts as two-way exactly when every link of positive weight has a reverse of the same weight, and a `mutual` map always does.
- Only tested: each neighbor's weight, when `:overflow` happens, which link a refusal names, and `grid_links`.

**Labels**
- Proved: `local` accepts any finite values, one for each place, and refuses all others. It can't panic, short of 2^55 reshuffles of one place. Every place gets exactly one label.
- Proved: a place is labeled and listed as isolated exactly when it has no neighbors. `isolated` and `labeled` list each of their places once, in order.
- Proved: a place's evidence has its own standardized value and the weighted mean of its own neighbors'. Its label agrees with those, so a hot spot's are both positive, and a cold spot's are both negative.
- Proved: a place that's called high has a higher value than any that's called low, if each value is 0 or between 1e-300 and 1e300 in size. Beyond that range it's only tested.
- Only tested: the arithmetic of standardizing and of the weighted mean, which the claims share with the code. It's compared with the textbook's formulas, and each label with the side of the mean that exact sums give.

**Local reshuffles and the correction**
- Proved: every reshuffle holds the place that it's counted for. It never deals that place's value to a neighbor, or any place's value twice. Each one is counted once, and is a match exactly when it takes the neighbors' mean as far out as the real one, or ties with it.
- Proved: a p-value is twice Besag and Clifford's for the `reshuffles` and `matches` beside it, up to 1, and is never 0.
- Proved: a place is declared only if its p-value meets the cutoff. The cutoff is Bonferroni's or Benjamini and Hochberg's for all the places tested, and is never above the level.
- Proved: no place is passed over for want of reshuffles. It has `enough_matches`, or it or its neighbors are at the map's mean, or it met the cutoff after at least `reshuffles`.
- Only tested: adding up the values that were dealt, the size of a tie, that every reshuffle is equally likely, and that no round or place repeats another's. P-values are compared with exact ones on maps of 6 and 130 places, and hundreds of maps of pure noise check how often a fluke is declared.

**`overall` and `fit`**
- Proved: both refuse values that are missing, not finite or all the same, and `fit` refuses a predictor with a number that's missing or not finite. `overall` refuses other values only with `:no_links` or `:overflow`.
- Proved: `p_alike` and `p_unlike` are above 0 and at most 1. A fit has effects for each predictor, and every `Estimate` in it is finite.
- Only tested: the other refusals, that good data gets an answer, and the answers themselves. The overall score is compared with the textbook's formula, and its p-values with trying every arrangement of a small map. The regression and its errors are compared with a plain version on full matrices, and the effects with raising each predictor at each place in turn.
- Only tested: the influence's range, that the answer is the most likely in it, and that a two-way map gets the same fit from `mutual` and `directed`. The search rules out the rest of the range by the reasoning in [src/likelihood.stet](src/likelihood.stet) and [src/ceiling.stet](src/ceiling.stet), which the prover hasn't checked. Its answers and refusals are compared with a scan of the textbook's likelihood, on generated two-way maps and one-way loops.

That the same seed gives the same answers, on one core or several, is only tested. No result has been compared with another package's. The ranges of the options are checked at run time, and so are the indexes in `overall` and `fit`.
