import ../samples { laid_out, layout_of, sections_as_woven }

// The plain cloth is 80 cm wide, with a white ground. The preferred edge comes first.
fn edges_for(seam: Int, stripes: [(Str, Length)], mirrored: Bool = false) -> (Int, Int) {
  piece = laid_out(layout_of(stripes, mirrored))
  choice = choices_for([seam], sections_as_woven(piece), piece)[0]
  (choice.preferred, choice.other)
}

test "a seam inside a stripe prefers the nearer edge" {
  expect edges_for(each(1001, 1199), [("white", 10), ("red", 4)]) == (1000, 1400)
  expect edges_for(each(1201, 1399), [("white", 10), ("red", 4)]) == (1400, 1000)
}

test "in a tie it prefers the edge nearer the piece's middle, and then the left one" {
  expect edges_for(3999, [("white", 37.99), ("red", 4)]) == (4199, 3799)
  expect edges_for(4001, [("white", 38.01), ("red", 4)]) == (3801, 4201)
  expect edges_for(4000, [("white", 38), ("red", 4)]) == (3800, 4200)
}

test "a seam stays in the ground, in a stripe of the ground's color or on an edge" {
  seam = each(0, 500, 1000, 1400, 1600, 5000, 8000)
  expect edges_for(seam, [("white", 10), ("red", 4), ("blue", 2)]) == (seam, seam)
}

test "neighbors of one color are one stripe, even across a mirror, unless a thread parts them" {
  expect edges_for(1100, [("blue", 10), ("red", 1), ("red", 2), ("red", 1)]) == (1000, 1400)
  expect edges_for(4000, [("white", 37), ("red", 3)], mirrored: true) == (3700, 4300)
  expect edges_for(4000, [("white", 37), ("red", 2.99)], mirrored: true) == (3700, 4300)
  expect edges_for(4000, [("white", 37), ("red", 2.95)], mirrored: true) == (4000, 4000)
}
