# moran

Do neighbors look alike? Values on a map or a network, such as harvests, house prices or test scores, often resemble those next door, and that can mislead an ordinary analysis. This Stet package measures the likeness by Moran's statistic, finds the hot spots, the cold spots and the local exceptions, and fits regressions in which an effect spills over to the neighbors.

You give it a value for each place, weighted links between the places, and a `random.Rng` that you seed. Read the [warnings](#warnings) before you trust an answer.

| Call | What it gives you |
|-|-|
| `moran.overall` | Moran's I for the whole map, and its p-value from reshuffles |
| `moran.local` | One label for each place: a hot spot, a cold spot, a local exception, not significant, isolated or not tested |
| `moran.fit` | A regression in which neighbors influence one another, with direct and spillover effects |
| `moran.test_residuals` | Whether neighbors still look alike once the predictors are allowed for |
| `moran.compare` | That test, four regression models, and which of them to choose |

## A first program

Add the package to your project with `stet add PATH_TO_THIS_FOLDER geo/moran`. Then save this program as src/main.stet, and run it with `stet run src/main.stet`.

```stet
import geo/moran { Neighbors }
import random

fn main() {
  // The harvest of each plot in a field, and the fertilizer that it got.
  harvest = [
    9.1, 9.6, 8.2, 5.3, 4.9,
    9.4, 9.9, 8.8, 4.6, 5.2,
    8.0, 8.7, 7.5, 5.0, 3.6,
    5.5, 4.8, 5.4, 3.1, 3.9,
    4.2, 5.1, 3.4, 3.8, 2.9,
  ]

  fertilizer: List<F64> = [
    3.0, 4.0, 3.0, 1.0, 2.0,
    4.0, 4.0, 4.0, 0.0, 2.0,
    3.0, 4.0, 3.0, 1.0, 0.0,
    1.0, 0.0, 2.0, 0.0, 1.0,
    1.0, 2.0, 0.0, 1.0, 0.0,
  ]

  neighbors = Neighbors.mutual(25, moran.grid_links(5, 5, :sides_and_corners))
  var rng = random.new(1)

  overall = moran.overall(neighbors, harvest, edit rng)
  Console.print("I = {overall.score.to_fixed(2)}, p = {overall.p_value()}")

  local = moran.local(neighbors, harvest, edit rng)
  Console.print("hot spots: {local.labeled(:hot_spot)}, isolated: {local.isolated}")

  effects = moran.fit(neighbors, harvest, [fertilizer]).effects[0]
  Console.print("direct: {effects.direct.value.to_fixed(2)}")
  Console.print("spillover: {effects.spillover.value.to_fixed(2)}")
}
```
```text
I = 0.74, p = 0.0002
hot spots: [0, 1, 5, 6], isolated: []
direct: 0.93
spillover: 1.46
```

The score, Moran's I, is far above 0, so neighboring plots look alike, and its small p-value says that chance is an unlikely cause. Four plots in one corner are hot spots. One more unit of fertilizer adds 0.93 to a plot's own harvest, and 1.46 to all the others together.

[demo/main.stet](demo/main.stet) draws a town's hot spots, and recovers a known spillover. Build it with `stet build demo/main.stet -o tmp/demo`.

## Neighbors

Places are numbered from 0. `Link { from: 0, to: 3, weight: 2.5 }` makes place 3 a neighbor of place 0, and the weight is 1 if you leave it out. `Neighbors.mutual(place_count, links)` takes each link both ways, and `Neighbors.directed` one way. Each place's weights are scaled to add up to 1, unless you pass `:as_given` as a third argument.

A link of weight 0 is no link, and a place with no neighbors is *isolated*. `mutual` lets you list a pair from both ends if the two weights are exactly equal.

Bad input, such as a NaN, a negative weight, a repeated link or a link from a place to itself, fails with a `moran.Problem` that says where it is.

## Labels

`moran.local` compares each place's neighbors with many reshuffles of the values, and gives the place one of these labels.

| `local.places[i].label` | The place's value | Its neighbors' mean |
|-|-|-|
| `:hot_spot` | above the map's mean | significantly above it |
| `:cold_spot` | below | significantly below |
| `:high_among_low` | above | significantly below |
| `:low_among_high` | below | significantly above |
| `:not_significant` | any | could be chance |
| `:isolated` | any | it has no neighbors |
| `:not_tested` | any | any, but the place is off your watch list |

A place's `evidence` has its local Moran's I and its two-sided p-value, from reshuffles of every value but its own. It's declared if that's no more than `local.cutoff`, which is the level after correcting for the number of places tested. The correction can't be turned off, and it doesn't count isolated places. A place whose label is in doubt gets as many reshuffles as it takes, so a lone spot on a large map isn't missed for want of them. A declared place's p-value is often just an upper bound. Raise `reshuffles` for a tighter one.

| `moran.LocalOptions`, the fourth argument | Default | Meaning |
|-|-|-|
| `level` | 0.05 | The error rate that you accept |
| `correction` | `:false_discovery_rate` | Benjamini and Hochberg's correction limits the expected share of flukes among the declared places, which assumes that the tests are independent or positively related. `:bonferroni` limits the chance of any fluke, with no such assumption |
| `enough_matches` | 50 | A place is done once this many reshuffles have matched its real neighbors. 50 gives a p-value to about 14% |
| `reshuffles` | 10,000 | The fewest that a place gets otherwise |

### A watch list

If you only care about a few places, such as the districts around a factory, pass their numbers as `watch_list`, the fifth argument. Only they are tested and corrected for, so a real spot among them is easier to find.

**Pick the list before you look at the values, or flukes will be declared.** The correction can't count the places that you looked at and left out. Most maps of pure noise have a place that would be declared if it were listed alone.

```stet
import geo/moran { Neighbors }
import random

fn main() {
  // These are the plots beside the compost heap, picked before the harvest.
  beside_heap = [0, 1, 5, 6]

  harvest = [
    9.1, 9.6, 8.2, 5.3, 4.9,
    9.4, 9.9, 8.8, 4.6, 5.2,
    8.0, 8.7, 7.5, 5.0, 3.6,
    5.5, 4.8, 5.4, 3.1, 3.9,
    4.2, 5.1, 3.4, 3.8, 2.9,
  ]

  field = Neighbors.mutual(25, moran.grid_links(5, 5))
  var rng = random.new(1)
  local = moran.local(field, harvest, edit rng, watch_list: beside_heap)
  Console.print("hot spots: {local.labeled(:hot_spot)}, cutoff: {local.cutoff}")
  Console.print("not tested: {local.labeled(:not_tested).size}")
}
```
```text
hot spots: [0, 1, 5, 6], cutoff: 0.05
not tested: 21
```

- Pass the whole map, since it still gives the mean, the spread, the neighbors' values and the values that are reshuffled.
- A place off the list is `:not_tested`, and gets no evidence and no reshuffles. But a place without neighbors is always `:isolated`, on the list or off it, and isn't counted in the correction.
- Order and repeats don't matter. An empty list tests nothing, and its cutoff is the level.
- The first number that isn't a place on the map is refused, as `:no_such_place(number)`.

## Regression

`moran.fit(neighbors, values, predictors)` fits the spatial lag model by maximum likelihood:

    value = influence × neighbors' values + intercept + coefficients × predictors + noise

A fourth argument picks another model. Isolated places get an intercept of their own in each, so on a map with islands the fit differs from the textbook's.

| Model | Why neighbors look alike | Spillover |
|-|-|-|
| `:ordinary` | Only because their predictors do | None |
| `:error` | They share something unmeasured, such as soil. A disturbance takes the place of the noise, and is `carryover` × neighbors' disturbances + noise | None |
| `:lag` | They follow each other's values | Yes |
| `:durbin` | They follow each other's values and predictors | Yes |

In the ordinary and error models, `influence` and every `spillover` are exactly 0, and `direct` and `total` equal the coefficient. Only the error model has a `fit.carryover`. In every model, `residuals` is the noise.

In the lag and Durbin models, a coefficient isn't a predictor's effect, because a change echoes through the neighbors. So read `fit.effects[k]`. Raising predictor k by 1 at one place changes that place by `direct`, and all the others together by `spillover`, on average. Each is an `Estimate` with a `value`, a `standard_error` and a `p_value()`. The errors assume many places, and normal noise of one size.

### Choosing a model

Shared noise can pass for spillover, and the lag model will then report one that isn't there. So compare the models before you trust it:

```stet
import geo/moran { Neighbors }

fn main() {
  harvest = [31, 34, 33, 32, 35, 24, 23, 25, 29, 29, 21, 21, 25, 32, 22, 20].map(n => F64(n))
  fertilizer = [3, 4, 4, 5, 6, 0, 1, 3, 1, 2, 0, 1, 0, 4, 0, 0].map(n => F64(n))
  field = Neighbors.mutual(16, moran.grid_links(4, 4))

  comparison = moran.compare(field, harvest, [fertilizer])
  Console.print("residuals: p = {comparison.residual_test.p_value().to_fixed(4)}")
  for candidate in comparison.candidates {
    match candidate.outcome {
      :fitted(rating) => Console.print("{candidate.model.name}: BIC {rating.bic.to_fixed(2)}")
      :refused(problem) => Console.print("{candidate.model.name}: {problem}")
    }
  }

  if comparison.chosen is some(model) and comparison.chosen_fit() is some(fit) {
    Console.print("chose {model.name}, with a spillover of {fit.effects[0].spillover.value}")
  }
}
```
```text
residuals: p = 0.0007
ordinary: BIC 81.42
error: BIC 71.74
lag: BIC 73.15
durbin: BIC 71.87
chose error, with a spillover of 0
```

A rating has the model's `fit`, its `parameter_count` and its `bic`, which is that count × ln(places) − 2 × log likelihood. The first model whose BIC is within 0.000001 of the lowest is chosen. A refused model is passed over. But if one is refused as exact (`:no_noise`) or as runaway (`:runaway_influence`), it might be the best, so `chosen` is none. `compare` itself fails only when the ordinary model does.

### Testing the residuals

`moran.test_residuals(neighbors, values, predictors)` gives the `score` that `overall` would for the ordinary model's residuals, with its exact mean (`expected`) and `deviation` under independent normal noise. Its two-sided `p_value()` is from the normal curve, and is 1 where the score can't vary.

## Warnings

### Scores and labels

**Unusual isolated places can make `overall` find a likeness that isn't there.** Their values count in the map's mean, so if they're all low, the other places all look high together. On a grid of 400 with pure noise, plus 40 isolated places that were 5 deviations lower, the score was significant on 65 of 200 maps. With 100 such places, it was on all 200. On a map with isolated places, check it with the test of the residuals and no predictors, `moran.test_residuals(neighbors, values, [])`. That gives them an intercept of their own, and it wasn't misled.

**A watch list has to be picked before you look at the values,** as [its section](#a-watch-list) explains.

**`local` can take a very long time.** It never gives up on a place, and never puts a formula in place of reshuffles. [Speed](#speed) says which maps and options are slow.

### Fitting a model

**Where small groups have levels of their own, neither the spillover nor the choice of model can be trusted.** Take 40 fully linked classes of 25 to 32, each with its own level, and no influence:

- With a yes-or-no predictor for each class, the lag model's spillover was about -0.96, and significant in 40 of 40 studies. `compare` never chose the true, ordinary model.
- Leaving those predictors out doesn't help. It gave a false spillover of about 3.5, also every time.

**A few groups give false spillovers, and not just rough errors,** however many places each group has. With three classes and no influence, 25 of 100 studies found a significant one.

**With `:as_given` weights, a lag or Durbin fit depends on where the values have their zero,** as in the textbook, so Celsius and kelvins give different answers. A Durbin fit depends on the predictors' zeros too. Averaged weights don't have that trouble.

**Leave out a predictor that only marks the isolated places.** Their own intercept already allows for them, and `fit.isolated_offset` is what it adds. The data can't tell that intercept from such a predictor, whose effects would then depend on where the values have their zero. So with either weighting, every model refuses the first predictor that's a mix of the two intercepts and earlier predictors, as `:redundant_predictor(index)`. In Durbin, the predictors' values at the neighbors count too. So with averaged weights it refuses one that every place shares with its neighbors, such as the size of a pupil's class, unless it varies among the isolated places.

**The lag and Durbin models refuse an exact fit even where its influence is beyond the range.** On a two-way ring of six, the values 2, 1, -1, -2, -1, 1 are fitted exactly by an influence of 2, though the range ends at 1. Both models fail with `:no_noise`, and `compare` chooses none. With 1.000001 as the last value, the lag model has an influence of 0.7808.

### Comparing models

**Shared noise can pass for spillover,** so [compare the models](#choosing-a-model) before you report one.

**A small gap in BIC is weak evidence.** A gap under about 2 says very little. In the example of choosing a model, the lag model is only 1.4 behind, and it reports a spillover of 1.75.

**P-values don't allow for the choosing.** They treat the model as fixed before you saw the data, so the chosen model's can be too small.

**`compare` passes over a model that overflows, even the true one, so look at its refusals.** On a one-way chain of 50 places with an influence of about -1.5, it chose the lag model. With 5,000 places, lag and Durbin were refused as `:overflow`, and it chose the error model.

**Don't pass a regression's residuals to `overall`.** Fitting ties them together, so reshuffling them raises false alarms. Use `test_residuals`.

**Very small p-values from `test_residuals` need normal noise.** On grids of 100 with rare, independent yes-or-no values, 22 of 1,906 were under 0.001, where about 2 should have been.

## What's proved, and what's tested

In short, it's proved who is whose neighbor, which places are tested, that each label has met the corrected cutoff, and how `compare` chooses from the BICs. The scores, the fairness of the reshuffles and the regressions' numbers are only tested, mostly against plain versions of the textbook's formulas. `stet prove` checks the proofs, and `stet test --scripts` runs the tests.

The proofs are about calls that return, and assume the claims of Stet's own libraries. It isn't proved that a call ends, and a tiny `level` can keep `local` reshuffling for a very long time.

**Neighbors**
- It's proved that a place's neighbors are exactly those that a link of positive weight joins it to, one way with `directed` and either way with `mutual`. So a place is isolated exactly when it has no such link. No place is its own neighbor, or has the same one twice.
- It's proved that a link with an unknown place or a bad weight is refused. Among links of positive weight, so are one from a place to itself, a repeat, and a `mutual` pair whose two weights differ. Other links are accepted, or fail with `:overflow`.
- It's proved that a `directed` map counts as two-way exactly when every link of positive weight has a reverse of the same weight, and a `mutual` map always does.
- Each neighbor's weight, when `:overflow` happens, which link a refusal names, and `grid_links` are only tested.

**Labels**
- It's proved that `local` accepts any finite values, one for each place, with no watch list or any list of places on the map, and refuses all others. It can't panic, short of 2^55 reshuffles of one place. Every place gets exactly one label.
- It's proved that a place is labeled and listed as isolated exactly when it has no neighbors. `isolated` and `labeled` list each of their places once, in order.
- It's proved that a place's evidence has its own standardized value and the weighted mean of its own neighbors'. Its label agrees with those, so a hot spot's are both positive, and a cold spot's are both negative.
- It's proved that a `:hot_spot` or `:high_among_low` has a higher value than any `:cold_spot` or `:low_among_high`, if every value on the map is 0 or between 1e-300 and 1e300 in size. Beyond that range it's only tested.
- The arithmetic of standardizing and of the weighted mean, which the claims share with the code, is only tested. It's compared with the textbook's formulas, and each label with the side of the mean that exact sums give.

**Watch lists**
- It's proved that a place has evidence exactly when it has neighbors and is on the list. It's `:not_tested` exactly when it has neighbors and is off the list. A place off the list is never declared. With no list, every place counts as on it.
- It's proved that a tested place's standardized value, neighbors' mean and score come from the whole map, by the same arithmetic with any list or none.
- It's proved that for the same seed, lists of the same places give exactly the same answer, and a list of every place gives the one that no list gives.
- It's proved that an empty list's cutoff is the level. If the values are good, a bad list's refusal gives its first number that isn't a place.
- It's only tested that a short list is quick, and how often one picked beforehand has a fluke.

**Local reshuffles and the correction**
- It's proved that a place's own value stays fixed in its reshuffles. None of them deals that value to a neighbor, or deals any place's value twice. Each reshuffle is counted once, and is a match exactly when it takes the neighbors' mean as far out as the real one, or ties with it.
- It's proved that a place's p-value is 2 × `enough_matches` ÷ (`enough_matches` + its reshuffles that didn't match), up to 1, and is never 0. That's twice Besag and Clifford's.
- It's proved that a place is declared only if its p-value meets the cutoff. The cutoff is Bonferroni's or Benjamini and Hochberg's for all the places tested, and is never above the level.
- It's proved that no tested place is passed over for want of reshuffles. Each one either reaches `enough_matches`, or meets the cutoff after at least `reshuffles`. The exception is a place whose value or neighbors' mean is at the map's mean, which has a p-value of 1.
- Adding up the values that were dealt and the size of a tie are only tested. It's also only tested that every reshuffle is equally likely, and that no round or place repeats another's. P-values are compared with exact ones on maps of 6 and 130 places, and hundreds of maps of pure noise check how often a fluke is declared.

**`overall` and `fit`**
- It's proved that both refuse values that are missing, not finite or all the same, and `fit` refuses a predictor with a number that's missing or not finite. `overall` refuses other values only with `:no_links` or `:overflow`.
- It's proved that `p_alike` and `p_unlike` are above 0 and at most 1. A fit has effects for each predictor, and every `Estimate` in it is finite. It has an `isolated_offset` exactly when some place is isolated.
- The other refusals, whether good data gets an answer, and the answers themselves are only tested. The overall score is compared with the textbook's formula, and its p-values with trying every arrangement of a small map. The regression and its errors are compared with a plain version on full matrices, and the effects with raising each predictor at each place in turn. Generated maps check that, with averaged weights, it doesn't matter where the values or a predictor have their zero.
- It's proved that the ordinary and error models have an influence and spillovers of exactly 0, with standard errors of 0 and p-values of 1. Their direct and total effects are the coefficient.
- The range of the influence and the carryover is only tested. It's also only tested that the answer is the most likely in it, and that a two-way map gets the same fit from `mutual` and `directed`. The search rules out the rest of the range by the reasoning in [src/likelihood.stet](src/likelihood.stet), [src/influence.stet](src/influence.stet), [src/carryover.stet](src/carryover.stet), [src/ceiling.stet](src/ceiling.stet) and [src/disturbance.stet](src/disturbance.stet), which the prover hasn't checked. Its answers and refusals are compared with a scan of the textbook's likelihood, on generated two-way maps and one-way loops. Ties with the edge and between peaks are tried in drawn units and orders.

**`test_residuals` and `compare`**
- It's proved that each fails exactly when the ordinary model does, for the same reason.
- It's proved that a comparison has the four models in order, each with exactly the fit or the refusal that it gives alone.
- It's proved that the chosen model is the first whose `bic` no other's beats by more than 0.000001. A refused model is never chosen, and none is if any is refused as exact or as runaway.
- The counts, the BICs and `chosen_fit` are only tested, and so is the rule that no model is less likely than one that it contains. The residuals' score and its moments are compared with Cliff and Ord's formulas on full matrices, and with 1,000 maps of pure noise.

It's only tested that a seed gives the same answers on one core as on several. No result has been compared with another package's. The ranges of the options are checked at run time, and so are the indexes in `overall`, `fit`, `test_residuals` and `compare`.

## Speed

These times are from [bench/main.stet](bench/main.stet) on four cores, for grids with eight neighbors to a place.

| Places | `overall` | `local` | `fit` | Memory |
|-:|-:|-:|-:|-:|
| 1,000 | 0.03 s | 0.03 s | 0.02 s | 6 MB |
| 10,000 | 0.3 s | 0.3 s | 0.5 s | 60 MB |
| 100,000 | 3 s | 5 s | 19 s | 0.7 GB |

`local` can cost much more. A place that's declared alone, or with `:bonferroni`, needs 2 × `enough_matches` × places tested ÷ `level` reshuffles, and each deals a value to all of its neighbors. Each of these took about a minute, and the time falls in step with `enough_matches`:
- `:bonferroni` on 10,000 places.
- One significant hub with 1,000 neighbors, among 10,000 places, with the default options.
- A `level` of 0.00001 on 400 places.

A short watch list avoids most of that. With `:bonferroni`, three places took 1 ms on a map of 10,000 and 30 ms on a map of a million, in [bench/watch_list.stet](bench/watch_list.stet). The cores split the map by place number, so a run of listed places may all fall to one core.

On these grids the error model takes one to two times as long as the lag model, and `compare` about two and a half to five times. The error model also has a cost that grows with the cube of the number of predictors, and is about a second for 150. The ordinary model and `test_residuals` take time in step with the links on any map, and under a second for a million links and two predictors. [bench/compare.stet](bench/compare.stet) times those two and `compare`.

On a network with no geography, each of the other models grows with the cube of the size: 3,000 places with five random links each took about a minute. A few hubs don't slow it much, which [bench/shapes.stet](bench/shapes.stet) checks. On a map that isn't two-way, a best fit at the lower edge takes several times as long as usual, and a very flat one near it has taken up to 25 times as long. Refusing a runaway among 500 countries that all trade with each other takes under 2 s, whichever end they're numbered from, in [bench/trade.stet](bench/trade.stet).

## Fine print on ranges and rounding

This section is about the influence, and holds for the error model's carryover too.

The influence stays below the first value above 0 at which the model has no single solution. With averaged weights that's 1, unless one-way links lead from everywhere to isolated places. How far it may go below 0 depends on the map:

- **A two-way map** is one where every link has a reverse of exactly the same weight, before any averaging. That's every `mutual` map, and a `directed` one that lists each link from both ends. There the influence stays above the first value below 0 at which the model has no single solution. For classes of 4 with averaged weights that's -3, and for classes of 30 it's -29. Such a map is never refused as runaway. But a fit that's exact inside this range or at one of its limits fails with `:no_noise`, and in the lag and Durbin models, so does one that's exact beyond them.
- **On any other map,** it may go only as far below 0 as above, which is as far as its echoes fade. If no influence inside is more likely than that lower edge, `fit` fails with `:runaway_influence`.

`fit` returns the most likely influence in the range, even where the likelihood has several peaks, as it can with one-way loops, and on any map for the error model. Log likelihoods within 1e-12 for each place count as tied, as do those that only the rounding of the values and predictors tells apart. A small map's shape can make two of the error model's peaks exactly as high as each other. Without loops the nearer to 0 is returned, and on any map the positive one of two that mirror each other. If they all but mirror each other, rounding can still decide between them. A higher peak can be missed in two places, each of which the search may take for the edge:

- On long one-way chains, beyond where the influence would multiply a change by more than a float can hold, about 1e308.
- In the error model, beyond where the carryover magnifies rounding until it hides the noise or the differences between predictors. That takes one-way chains, or weights many orders of magnitude apart, and with averaged weights it's always more than 1 from 0. The search is coarser as it nears that point.

On a map without loops, the range has no end. If the error model's likelihood levels off as the carryover grows, or doesn't depend on it, that level is the edge. The fit is refused as runaway unless some carryover is more likely. A tie with the edge is always refused, on any map.
