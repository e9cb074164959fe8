// The links of a rectangular grid, for rasters.
import ./neighbors { Link }

// Which cells touch. These are also called rook and queen contiguity.
pub type Contact = sides | sides_and_corners

pub fn links(rows: Size, columns: Size, contact: Contact) -> List<Link> {
  var found = List<Link>()
  for from in 0..rows * columns {
    (row, column) = (from / columns, from % columns)
    for near_row in max(row - 1, 0)..min(row + 2, rows) {
      for near_column in max(column - 1, 0)..min(column + 2, columns) {
        to = near_row * columns + near_column
        is_corner = near_row != row and near_column != column
        if to != from and (contact is :sides_and_corners or not is_corner) {
          found.push(Link { from, to })
        }
      }
    }
  }

  found
}
