import ../units { Cm }

fn placed(stripes: [(Int, Int)], width: Int, limit: Int) -> List<Int> {
  spans = stripes.map(((left, right)) => Span { color: Frozen.of("red"), left, right })
  place_seams(spans, Cm.units(width), Cm.units(limit))
}

test "each panel aims at an even share of what's left, rounded up" {
  expect placed([], width: 101, limit: 40) == [0, 34, 68, 101]
  expect placed([(25, 45)], width: 100, limit: 40) == [0, 25, 63, 100]
}

test "an aim inside a stripe goes to the nearer edge, and in a tie to the left one" {
  expect placed([(26, 33)], width: 90, limit: 40) == [0, 33, 62, 90]
  expect placed([(27, 33)], width: 90, limit: 40) == [0, 27, 59, 90]
}

test "a seam leaves its aim if this panel or a later one wouldn't fit" {
  expect placed([(22, 36)], width: 90, limit: 35) == [0, 22, 56, 90]
  expect placed([(40, 75)], width: 90, limit: 39) == [0, 36, 75, 90]
}

test "a piece may take 100 panels, and no more" {
  expect placed([], width: 1000, limit: 10).size == 101
  expect placed([(9, 11)], width: 1000, limit: 10) fails :too_many_panels
}

test "seams are placed in the widest piece" {
  widest = Int.max_value()
  expect placed([(2, widest - 2)], width: widest, limit: widest - 3) == [0, 2, widest - 2, widest]
}
