import ./grid
import ./neighbors { Link }

test "a hub goes after its spokes, so that nothing new is joined" {
  star = Neighbors.mutual(50, List.filled_by(49, spoke => Link { from: 0, to: spoke + 1 }))
  expect plan(star).later.sum(steps => steps.size) == 49
}

test "a grid's factors are under half the size that taking it row by row gives" {
  expect plan(Neighbors.mutual(900, grid.links(30, 30, :sides))).later.sum(steps => steps.size)
    < 13_000
}

test "the plan has room for each link and for each join that a step makes" (pairs: List<(u8, u8)>) {
  ends = Set.of(pairs.map(((a, b)) => (Int(a) % 12, Int(b) % 12))).keys()
  links = ends.filter(((from, to)) => from != to).map(((from, to)) => Link { from, to })
  Plan { step_of, later } = plan(Neighbors.directed(12, links))
  expect step_of.sorted() == List.filled_by(12, step => Size(step))

  for link in links {
    (a, b) = (step_of[link.from], step_of[link.to])
    expect later[min(a, b)].has(max(a, b))
  }

  for step, others in later {
    for at, other in others {
      expect other > step and others[at + 1..].all(last => later[other].has(last))
    }
  }
}
