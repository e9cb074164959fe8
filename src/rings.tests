// A map whose determinant is known, for the tests of the modules that use one.
import ./feedback { Feedback }
import ./neighbors { Link, Neighbors }

pub fn one_way_ring(size: Size) -> Feedback {
  Feedback(Neighbors.directed(size, List.filled_by(size, from => Link {
    from,
    to: (from + 1) % size,
  })))
}
