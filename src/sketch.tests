const corners = [
  Point { x: 0.0, y: 0.0 },
  Point { x: 4.0, y: 0.0 },
  Point { x: 4.0, y: 2.0 },
  Point { x: 0.0, y: 2.0 },
]

const with_middle: List<Point> = corners[..] + [Point { x: 2.0, y: 1.0 }]

test "a junction in between keeps two others from being linked" {
  expect neighbor_links(with_middle) == [(1, 2), (0, 3), (0, 4), (1, 4), (2, 4), (3, 4)]
}

test "the hull leaves out inner junctions" { expect hull(with_middle) == corners }

test "a wing fills the panel's width or its height" {
  expect View.fitting(corners).place(corners[2]) == ("460.0", "281.0")
  expect View.fitting(corners[..2]).place(corners[0]) == ("45.0", "186.0")
}

test "a number goes in the widest gap between a junction's lines" {
  side = open_side(corners, [(0, 1), (0, 3)], 0)
  expect side.minus(Point { x: -1.0, y: -1.0 }.scaled((0.5).sqrt())).length() < 1e-12
}
