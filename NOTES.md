# Notes

## Open questions
SPEC.md doesn't settle these. Each says what the package does today.
- **Does an isolated place's value count?** Yes: in the mean, the spread, the reshuffles and the regression, since a one-way link can still point at it. It isn't tested, so it doesn't count in the correction.
- **How does the regression treat isolated places?** They share an intercept of their own, which the textbook model doesn't have. Without it, one island can hide the influence of neighbors on the whole map.
- **Which correction?** Benjamini and Hochberg's false discovery rate, or Bonferroni's on request. It can't be turned off, and it applies to cold spots and exceptions too.
- **How are random numbers supplied?** As a `random.Rng` that the caller seeds.
- **Which regression?** The spatial lag model, by maximum likelihood, or the spatial Durbin model on request.
- **Should the influence depend on where the values have their zero?** With `:as_given` weights it does, as in the textbook. One grid gave 0.065 in Celsius and 0.0003, or no influence, in kelvins. A term for each place's total weight would end that, but would change the model.
- **What if the best influence is at the negative edge of its range?** The fit is refused. That befell 57 of 400 maps of pure noise in 5 classes of 30, where everyone in a class is linked. The alternatives are to return the edge with a warning, or to let mutual links go on until the determinant is 0.
- **How sure does the search near that edge have to be?** It scans coarsely. On one-way loops of odd length, with uneven weights and an influence near the edge, up to 1 fit in 100 was wrongly refused or wrongly accepted. The log likelihood that it missed was never more than 0.2 higher. A finer scan would make that rarer, and those fits slower.
- **May `local` give up on a place?** No, so a tiny `level` or a significant hub can take hours (README.md, Speed). A cap would need a label for "undecided". Bounding a far tail by a formula would be quick, but it wouldn't be a reshuffle.

## Rules that must always hold
1. Every place gets exactly one label.
2. A place is labeled and listed as isolated exactly when it has no neighbors.
3. A local reshuffle holds the place's own value fixed, and never deals it to a neighbor.
4. A hot spot is declared only after correcting for the number of places tested.
5. A hot spot is never a low place or among low neighbors, and a cold spot is never the reverse.
6. The direct and spillover effects are what the fitted model says would happen if a predictor changed.
7. The same data and random numbers give the same answer, and data with no answer is refused.

## Other rules
- A link of weight 0 is no link. A link from a place to itself is refused.
- A repeated link is refused, but `mutual` takes a pair from both ends if the two weights are exactly equal.
- Amounts within 1e-10 standard deviations of each other are ties, and a tie counts against significance.
- A place at the map's mean, or whose neighbors are, has a p-value of 1.
- A neighborhood is tested on the side of the mean that it's on, and that chance is doubled.
- With `:as_given` weights near 1e308, a local score can be infinite. The label and the p-value don't depend on it, so `local` doesn't refuse the map.
- An estimate that's too small for a float is 0 with a p-value of 1, as when the values are near 1e-200 and a predictor is near 1e200.
- Deviations divide by the number of places, and not by one less.
- `local` labels a map that has no links or no variation. `overall` and `fit` refuse it.
- The influence stays where its echoes fade, which for mutual, averaged weights is between -1 and 1. If the best fit is at that edge, it's refused.
- `fit` refuses an exact fit, too few places, and a predictor that's constant or a mix of earlier ones.
- A fit or a mix counts as exact if it's off by no more than 1e-11 of the column's size, plus 1e-14 of the size of all the terms that make it up.
- Standard errors come from the observed information, and the effects' from the delta method.
