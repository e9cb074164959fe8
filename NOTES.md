# Notes

## Open questions
SPEC.md doesn't settle these. Each says what the package does today.
- **Does an isolated place's value count?** Yes: in the mean, the spread, the reshuffles and the regression, since a one-way link can still point at it. It isn't tested, so it doesn't count in the correction.
- **How does the regression treat isolated places?** They share an intercept of their own, which the textbook model doesn't have. Without it, one island can hide the influence of neighbors on the whole map.
- **Which correction?** Benjamini and Hochberg's false discovery rate, or Bonferroni's on request. It can't be turned off, and it applies to cold spots and exceptions too.
- **How are random numbers supplied?** As a `random.Rng` that the caller seeds.
- **Which regression?** The spatial lag model, by maximum likelihood, or the spatial Durbin model on request.

## Rules that must always hold
1. Every place gets exactly one label.
2. A place is labeled and listed as isolated exactly when it has no neighbors.
3. A local reshuffle holds the place's own value fixed, and never deals it to a neighbor.
4. A hot spot is declared only after correcting for the number of places tested.
5. A hot spot is never a low place or among low neighbors, and a cold spot is never the reverse.
6. The direct and spillover effects are what the fitted model says would happen if a predictor changed.
7. The same data and random numbers give the same answer, and data with no answer is refused.
