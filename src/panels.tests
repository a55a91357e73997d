test "a piece that just fits the loom is one panel, with no seam" {
  panels = divide(45, 45)
  expect panels.groups == [PanelGroup { count: 1, width: 45 }]
  expect panels.seams() == 0
}

test "a piece that's a hair too wide is halved, and doesn't get a sliver" {
  panels = divide(45.02, 45)
  expect panels.groups == [PanelGroup { count: 2, width: 22.51 }]
  expect panels.seams() == 1
}

test "width that doesn't divide evenly isn't lost" {
  expect divide(100, 45) == Panels {
    count: 3,
    groups: [PanelGroup { count: 1, width: 33.34 }, PanelGroup { count: 2, width: 33.33 }],
  }
}

test "the widest piece fits the narrowest loom" {
  widest = Cm.units(Int.max_value())
  expect divide(widest, 0.01).groups == [PanelGroup { count: Int.max_value(), width: 0.01 }]
}

test "even panels are listed with the wider on the left, unless there are more than 100" {
  expect even_widths(100, 45) == [33.34, 33.33, 33.33]
  expect even_widths(100, 1)?.size == 100
  expect even_widths(100.01, 1) is none
}

test "uneven panels are listed once for each width, widest first" {
  expect tally([21, 24, 20, 21, 22.5, 24, 21]) == Panels {
    count: 7,
    groups: [
      PanelGroup { count: 2, width: 24 },
      PanelGroup { count: 1, width: 22.5 },
      PanelGroup { count: 3, width: 21 },
      PanelGroup { count: 1, width: 20 },
    ],
  }
}
