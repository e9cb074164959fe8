# Notes

## Open question
- Does rule 10 allow rounding to choose between two equally likely carryovers that all but mirror each other? In one drawn study the peaks are at -3.6217 and 3.6218, and new units, zeros and numbering flip the answer's sign, because they widen what counts as a tie. Any way of breaking ties has such a border, so today's answers stand. tests/ties.tests has the study.

## Rules that must always hold
1. Every place gets exactly one label. It's labeled and listed as isolated exactly when it has no neighbors, on a watch list or off it.
2. A local reshuffle holds the place's own value fixed, and never deals it to a neighbor.
3. A hot spot, a cold spot or an exception is declared only after correcting for the number of places tested, and never off the watch list.
4. A hot spot is never a low place or among low neighbors, and a cold spot is never the reverse.
5. A tested place has the same standardized value, neighbors' mean and local score as it has with no watch list. With the same seed, a list of every place gives exactly the answer that no list gives.
6. The same data and random numbers give the same answer, and data with no answer is refused.
7. The direct and spillover effects are what the fitted model says would happen if a predictor changed, across the whole range of the influence. The ordinary and error models never report a spillover.
8. The influence or carryover returned is the most likely one in its range. A fit is refused as runaway only when none inside the range is more likely than its edge, and one that only ties with the edge is refused whatever the values' units or the places' order. README.md says where the edge is, and what counts as a tie.
9. A two-way map gets the same fit whether it's built by `mutual` or by `directed`.
10. With averaged weights, adding a constant to the values or a predictor changes no effect, standard error of an effect, influence or carryover, beyond rounding.
11. No model is less likely, beyond rounding, than one that it contains. Every model contains the ordinary one, and Durbin contains lag. With averaged weights and no link into an isolated place, Durbin contains error too.
12. Each fit or refusal in a comparison is exactly what that model gives alone, and a refused model is never chosen.

## Other rules

### Scores and labels
- An isolated place's value counts in the spread, the reshuffles and the regression, as it does in the mean.
- Deviations divide by the number of places, and not by one less.
- Amounts within 1e-10 standard deviations of each other are ties, and a tie counts against significance.
- A neighborhood is tested on the side of the mean that it's on, and that chance is doubled.
- `local` labels a map that has no links or no variation. `overall` and `fit` refuse it.
- Bad values are refused before a bad watch list.
- With `:as_given` weights near 1e308, a local score can be infinite. The label and the p-value don't depend on it, so `local` doesn't refuse the map.

### Regression
- Standard errors come from the observed information, and the effects' from the delta method.
- A model's parameters are each intercept and coefficient that's estimated, the noise, and any influence or carryover. `fit` refuses a map with fewer places than that. Isolated places count as places there, and in the BIC.
- With isolated places, Durbin first names the predictor that the other models refuse, if there is one. Otherwise it names the first that it can't use.
- Only the lag and Durbin models refuse predictors that already give the neighbors' values.
- Every model refuses an exact fit. In the error model, that includes one that becomes exact at a limit of the range on any map, or whose noise fades to nothing as the carryover grows.
- A fit or a mix counts as exact if it's off by no more than 1e-11 of the column's size, plus 1e-14 of the size of all the terms that make it up.
- A runaway on a trade network of a few hundred countries is refused in seconds at most, in every model, however the countries are numbered.
- A carryover at a peak with no curvature has no finite standard error, so it may be refused as an overflow.
- An estimate that's too small for a float is 0 with a p-value of 1, as when the values are near 1e-200 and a predictor is near 1e200.
- The residuals' score counts as unable to vary if what makes it vary is no more than 1e-11 of the size of all the weights. Its deviation is then 0.
