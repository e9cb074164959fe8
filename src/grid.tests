// The grid is 0 1 2
//             3 4 5
fn touching(cell: Int, contact: Contact) -> List<Int> {
  links(2, 3, contact).filter(link => link.from == cell).map(link => link.to)
}

test touching {
  0, :sides             => [1, 3]
  2, :sides             => [1, 5]
  4, :sides             => [1, 3, 5]
  3, :sides_and_corners => [0, 1, 4]
  1, :sides_and_corners => [0, 2, 3, 4, 5]
}

expect links(1, 1, :sides).is_empty() and links(3, 0, :sides).is_empty()
