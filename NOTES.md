# Notes

## Open questions
- Which predictor should Durbin name, if an early one is redundant only by the values at the neighbors, and a later one is redundant in every model? The ticket's rule suggests the early one, but its case 3 names the later one: width alone is refused as predictor 0, and width with a second predictor as predictor 1. The case is followed on maps with isolated places. On other maps the early one is named, since their answers weren't to change. The fit is refused either way.

## Rules that must always hold
1. Every place gets exactly one label.
2. A place is labeled and listed as isolated exactly when it has no neighbors, on a watch list or off it.
3. A local reshuffle holds the place's own value fixed, and never deals it to a neighbor.
4. A hot spot is declared only after correcting for the number of places tested.
5. A hot spot is never a low place or among low neighbors, and a cold spot is never the reverse.
6. The direct and spillover effects are what the fitted model says would happen if a predictor changed, across the whole range of the influence.
7. The same data and random numbers give the same answer, and data with no answer is refused.
8. The influence or carryover returned is the most likely one in its range. A fit is refused as runaway only when none inside the range is more likely than its edge.
9. A two-way map gets the same fit whether it's built by `mutual` or by `directed`.
10. No model is less likely, beyond rounding, than one that it contains. Every model contains the ordinary one, and Durbin contains lag. With averaged weights and no link into an isolated place, Durbin contains error too.
11. Each fit or refusal in a comparison is exactly what that model gives alone, and a refused model is never chosen.
12. The ordinary and error models never report a spillover.
13. A place off the watch list is never declared a hot spot, a cold spot or an exception.
14. A tested place has the same standardized value, neighbors' mean and local score as it has with no watch list.
15. With the same seed, a watch list of every place gives exactly the answer that no list gives.
16. With averaged weights, adding a constant to the values or a predictor changes no effect, standard error of an effect, influence or carryover, beyond rounding.
17. A fit that only ties with the edge is refused, whatever the values' units or the places' order.

## Other rules
- A link of weight 0 is no link. A link from a place to itself is refused.
- A repeated link is refused, but `mutual` takes a pair from both ends if the two weights are exactly equal.
- An isolated place's value counts in the mean, the spread, the reshuffles and the regression, but not in the correction. In the regression, isolated places always share an intercept of their own.
- README.md has to warn that unusual isolated places can make `overall` find a likeness, and point to the test of the residuals with no predictors.
- The correction is Benjamini and Hochberg's, or Bonferroni's on request. It can't be turned off, and it applies to cold spots and exceptions too.
- With a watch list, the places tested are those on it that have neighbors, and the correction counts only them. The whole map still gives the mean, the spread, the neighbors' values and the values that are reshuffled.
- A place with neighbors that's off the watch list is labeled as not tested, and gets no evidence and no reshuffles.
- A watch list's order and repeats don't matter. An empty one tests nothing, and its cutoff is the level.
- A watch list with a number that isn't a place, such as a negative one, is refused with the first such number in the list's own order. Bad values are refused before a bad list.
- README.md has to warn that a watch list must be picked before looking at the values.
- Random numbers come from a `random.Rng` that the caller seeds.
- `local` never gives up on a place, and never puts a formula in place of reshuffles, however long they take. README.md has to warn of that.
- Amounts within 1e-10 standard deviations of each other are ties, and a tie counts against significance.
- A place at the map's mean, or whose neighbors are, has a p-value of 1.
- A neighborhood is tested on the side of the mean that it's on, and that chance is doubled.
- With `:as_given` weights near 1e308, a local score can be infinite. The label and the p-value don't depend on it, so `local` doesn't refuse the map.
- An estimate that's too small for a float is 0 with a p-value of 1, as when the values are near 1e-200 and a predictor is near 1e200.
- Deviations divide by the number of places, and not by one less.
- `local` labels a map that has no links or no variation. `overall` and `fit` refuse it.
- The regression is the spatial lag model, by maximum likelihood, or the ordinary, spatial error or spatial Durbin model on request.
- In the ordinary and error models, the influence and every spillover are exactly 0, with a standard error of 0 and a p-value of 1. The direct and total effects equal the coefficient, and the residuals are the noise.
- The error model's carryover has the influence's range and its rule for running away. A fit that becomes exact at a limit of that range is refused as exact.
- With `:as_given` weights, a lag or Durbin fit depends on where the values have their zero, as in the textbook. README.md has to warn of that.
- README.md has to warn that where small groups have levels of their own, neither the spillover nor the choice of model can be trusted, and that a few groups give false spillovers.
- A map is two-way if every link of positive weight has a reverse of exactly the same weight as given, before any averaging.
- On a two-way map, the influence lies strictly between the first values on each side of 0 at which the model has no single solution. On any other map, it may go only as far below 0 as above, and a best fit at that edge is refused.
- A runaway on a trade network of a few hundred countries is refused in seconds at most, in every model, however the countries are numbered.
- An influence counts as no more likely than the edge unless its log likelihood is higher by 1e-12 for each place, and by more than the rounding of the values and predictors could make it.
- On a map without loops the range has no end. If the likelihood levels off as the carryover grows, or doesn't depend on it, that level is the edge, and the fit is refused as runaway unless some carryover is more likely. It's refused as exact if the noise fades to nothing.
- The carryover's search takes the point where rounding swamps the noise for the edge of the range.
- A carryover at a peak with no curvature has no finite standard error, so it may be refused as an overflow.
- Where long one-way chains would multiply a change by more than a float can hold, the search may take that for the edge of the range.
- `fit` refuses an exact fit, and too few places. The ordinary model needs one place fewer than the lag and error models.
- With either weighting, every model refuses the first predictor that's a mix of the intercept, the isolated places' intercept and earlier predictors. In Durbin, the predictors' values at the neighbors count too. README.md has to say to leave out a predictor that only marks the isolated places, and why.
- Only the lag and Durbin models refuse predictors that already give the neighbors' values.
- A fit or a mix counts as exact if it's off by no more than 1e-11 of the column's size, plus 1e-14 of the size of all the terms that make it up.
- Standard errors come from the observed information, and the effects' from the delta method.
- The test of the residuals scores the ordinary model's residuals as `overall` would, and is refused exactly when that model is. Its mean and deviation are exact for independent normal noise, and its two-sided p-value is from the normal curve. Where the score can't vary, the deviation is 0 and the p-value is 1.
- The residuals' score counts as unable to vary if what makes it vary is no more than 1e-11 of the size of all the weights.
- A comparison has that test and the ordinary, error, lag and Durbin models, in that order. It fails only when the ordinary model does, for the same reason.
- A model's parameters are each intercept and coefficient that's estimated, the noise, and any influence or carryover. Its BIC is their count × ln(places) − 2 × log likelihood, with isolated places included.
- The first model whose BIC is within 0.000001 of the lowest is chosen. A refused model is passed over, but none is chosen if any is refused as exact or as runaway.
