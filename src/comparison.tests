import ./grid

// Gives each model a BIC, or refuses it for `problem` if it has none.
fn candidates_of(bics: [F64?], problem: Problem = :overflow) -> List<Candidate> {
  fit = regression.fit(
    Neighbors.mutual(3, grid.links(1, 3, :sides)),
    [1.0, 2.0, 4.0],
    [],
    :ordinary,
  )
  List.filled_by(bics.size, at => Candidate {
    model: Model.all[at],
    outcome: if bics[at] is some(bic) {
      :fitted(Rating { fit, parameter_count: 2, bic })
    } else {
      :refused(problem)
    },
  })
}

test "a tie is measured from the lowest BIC, and goes to the first" {
  expect choose(candidates_of([5.0, 5.0, 5.0, 5.0])) == 0
  expect choose(candidates_of([1.1e-6, 2.0, 2.0, 0.0])) == 3
  expect choose(candidates_of([1.8e-6, 0.9e-6, 0.5e-6, 0.0])) == 1
}

test "only a model that's exact or runaway stops the choice" {
  bics: List<F64?> = [3.0, none, 2.0, 4.0]
  expect choose(candidates_of(bics, each(Problem.no_noise, Problem.runaway_influence))) is none
  expect choose(candidates_of(bics, each(Problem.redundant_neighbors, Problem.too_few_places(5))))
    == 2
}
