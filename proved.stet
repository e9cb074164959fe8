// Rules that compare two calls. Nothing runs this code, and it's here to be proved.
import random { Rng }
import ./moran { LocalOptions, Neighbors, Problem }
import ./src/watch_list { is_watched, mark }

// Lists of the same places give the same answer for the same seed, whatever their order and
// repeats. No list watches every place, so it gives the same answer as a list of them all.
pub fn same_places_give_same_answer(
  relation: Neighbors,
  values: [F64],
  rng: Rng,
  options: LocalOptions,
  one: [Int]?,
  other: [Int]?,
) -> ProofOnly<Bool> fails Problem {
  proved require every place in 0..values.size {
    is_watched(one, place) == is_watched(other, place)
  }

  claim if succeeds { result }

  (marks, other_marks) = (mark(one, values.size), mark(other, values.size))
  prove identical(marks, other_marks)

  var first_rng = copy rng, second_rng = copy rng
  first = moran.local(relation, values, edit first_rng, options, one)
  second = moran.local(relation, values, edit second_rng, options, other)
  proof_only(identical(first, second))
}
