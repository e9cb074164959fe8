# Notes

## Open questions
SPEC.md doesn't settle these. Each says what the package does today.
- **Does an isolated place's value count?** Yes: in the mean, the spread, the reshuffles and the regression, since a one-way link can still point at it. It isn't tested, so it doesn't count in the correction.
- **How does the regression treat isolated places?** They share an intercept of their own, which the textbook model doesn't have. Without it, one island can hide the influence of neighbors on the whole map.
- **Which correction?** Benjamini and Hochberg's false discovery rate, or Bonferroni's on request. It can't be turned off, and it applies to cold spots and exceptions too.
- **How are random numbers supplied?** As a `random.Rng` that the caller seeds.
- **Which regression?** The spatial lag model, by maximum likelihood, or the spatial Durbin model on request.

## Rules that must always hold
1. Every place gets exactly one label.
2. A place is labeled and listed as isolated exactly when it has no neighbors.
3. A local reshuffle holds the place's own value fixed, and never deals it to a neighbor.
4. A hot spot is declared only after correcting for the number of places tested.
5. A hot spot is never a low place or among low neighbors, and a cold spot is never the reverse.
6. The direct and spillover effects are what the fitted model says would happen if a predictor changed.
7. The same data and random numbers give the same answer, and data with no answer is refused.

## Other rules
- A link of weight 0 is no link. A link from a place to itself is refused.
- A repeated link is refused, but `mutual` takes a pair from both ends if the two weights are equal.
- Amounts within 1e-10 standard deviations of each other are ties, and a tie counts against significance.
- A place at the map's mean, or whose neighbors are, has a p-value of 1.
- A neighborhood is tested on the side of the mean that it's on, and that chance is doubled.
- With `:as_given` weights near 1e308, a local score can be infinite. The label and the p-value don't depend on it, so `local` doesn't refuse the map.
- Deviations divide by the number of places, and not by one less.
- `local` labels a map that has no links or no variation. `overall` and `fit` refuse it.
- The influence stays where its echoes fade, which for mutual, averaged weights is between -1 and 1. If the best fit is at that edge, it's refused.
- `fit` refuses an exact fit, too few places, and a predictor that's constant or a mix of earlier ones.
- A fit or a mix counts as exact if it's off by no more than 1e-11 of the column's size, plus 1e-14 of the size of all the terms that make it up.
- Standard errors come from the observed information, and the effects' from the delta method.
