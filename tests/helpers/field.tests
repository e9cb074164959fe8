// The field of the requirements' worked examples, whose 4 by 4 plots touch by their sides.
import moran { Neighbors, Weighting }
import ./maps { floats }

pub const harvest = floats([31, 34, 33, 32, 35, 24, 23, 25, 29, 29, 21, 21, 25, 32, 22, 20])
pub const fertilizer = floats([3, 4, 4, 5, 6, 0, 1, 3, 1, 2, 0, 1, 0, 4, 0, 0])

pub fn field(weighting: Weighting = :average) -> Neighbors {
  Neighbors.mutual(16, moran.grid_links(4, 4), weighting)
}
