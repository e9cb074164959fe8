fn passing(p_values: [F64], correction: Correction) -> Int {
  bar = cutoff(p_values, 0.05, correction)
  p_values.count(p => p <= bar)
}

test "the example in Benjamini and Hochberg's paper of 1995, out of order" {
  p_values = [
    0.3240, 0.0004, 0.0019, 0.0459, 0.0201, 0.0278, 0.0298, 1.0000,
    0.0344, 0.0095, 0.0001, 0.4262, 0.5719, 0.6528, 0.7590,
  ]

  expect passing(p_values, :false_discovery_rate) == 4
  expect passing(p_values, :bonferroni) == 3
}

test passing {
  [0.04, 0.9, 0.9], :false_discovery_rate   => 0
  [0.05, 0.05, 0.05], :false_discovery_rate => 3
  [0.05, 0.05, 0.05], :bonferroni           => 0
  [0.05], :bonferroni                       => 1
}

test "with nothing tested, there's nothing to correct for" {
  expect cutoff([], 0.05, each(Correction.all)) == 0.05
}
