import ./panels { divide }
import ./samples { plain_cloth, sample_weaver }
import ./units { Cm, Length }

fn labor_for(piece: Piece, weaver: Weaver = sample_weaver(), change_count: Size = 0) -> Labor {
  estimate(piece, weaver, divide(piece.width_cm, weaver.max_panel_width_cm), 1600, change_count)
}

fn banded(bands: [Band]) -> Piece { Piece { ..plain_cloth(), bands } }

fn minutes_by_band(bands: [Band]) -> List<Minutes> {
  labor_for(banded(bands)).patterns.map(band => band.minutes)
}

fn warping_for(piece: Piece, timed_warp_cm: Length) -> Minutes {
  labor_for(piece, Weaver { ..sample_weaver(), timed_warp_cm }).warping
}

test "two panels are each set up and woven, and then joined" {
  labor = labor_for(Piece { ..plain_cloth(), finishing_minutes: 45 })
  expect labor
    == Labor { warping: 120, setup: 180, weaving: 720, patterns: [], joining: 120, finishing: 45 }
  expect labor.total() == 1185
}

test "one panel needs no joining" {
  labor = labor_for(plain_cloth(), Weaver { ..sample_weaver(), max_panel_width_cm: 80 })
  expect labor
    == Labor { warping: 120, setup: 90, weaving: 360, patterns: [], joining: 0, finishing: 0 }
}

// The plain cloth's threads are 125 cm long.
test "a warp that's longer than the one she timed takes longer, and no other task does" {
  expect labor_for(plain_cloth(), Weaver { ..sample_weaver(), timed_warp_cm: 50 })
    == Labor { ..labor_for(plain_cloth()), warping: 300 }
  expect warping_for(plain_cloth(), 124.99) == 121
}

test "a warp that's no longer than the one she timed is timed by the thread" {
  expect warping_for(plain_cloth(), each(125, 125.01, 500, Cm.units(Int.max_value()))) == 120
}

test "she winds a thread's take-up, rounded up, and its extra warp, which has no take-up" {
  expect warping_for(Piece { ..plain_cloth(), extra_warp_cm: 125 }, 125) == 240
  expect warping_for(Piece { ..plain_cloth(), length_cm: 0.01 }, 0.01) == 240
}

test "a warp whose time would overflow is refused" {
  endless = Piece { ..plain_cloth(), extra_warp_cm: 1_000_000_000_000_000 }
  expect warping_for(endless, 0.01) fails :too_large
}

test "color changes are timed together, however long a warp she timed" {
  weaver = Weaver { ..sample_weaver(), timed_warp_cm: each(none, 50) }
  plain = labor_for(plain_cloth(), weaver)
  changing = labor_for(plain_cloth(), weaver, change_count: 5)
  expect plain.color_changes == 0
  expect changing == Labor { ..plain, color_changes: 8 }
  expect changing.total() == plain.total() + 8
}

test "a color change that she has no speed for is refused" {
  weaver = Weaver { ..sample_weaver(), color_changes_per_hour: none }
  expect labor_for(plain_cloth(), weaver) == labor_for(plain_cloth())
  expect labor_for(plain_cloth(), weaver, change_count: 1) fails :no_color_change_speed
}

test "each band is timed at her speed for its pattern, on top of the plain weave" {
  labor = labor_for(banded([
    Band { pattern: "birds", colors: ["red"], length_cm: 10 },
    Band { pattern: "zigzag", colors: ["red"], length_cm: 2, count: 4, coverage_percent: 50 },
  ]))

  expect labor.patterns
    == [BandTime { pattern: "birds", minutes: 1200 }, BandTime { pattern: "zigzag", minutes: 120 }]
  expect labor.total() == labor_for(plain_cloth()).total() + 1320
}

test "a part of a minute counts as a minute" {
  speck = Band { pattern: "zigzag", colors: ["red"], length_cm: 0.01, coverage_percent: 0.01 }
  expect minutes_by_band([speck]) == [1]
  expect labor_for(plain_cloth(), Weaver { ..sample_weaver(), seam_cm_per_hour: 49.99 }).joining
    == 121
}

test "bands may fill the length, but not pass it" {
  half = Band { pattern: "zigzag", colors: ["red"], length_cm: 25, count: 2 }
  expect minutes_by_band([half, half]) == [1500, 1500]
  expect labor_for(banded([half, Band { ..half, length_cm: 25.01 }])) fails :bands_too_long
  expect labor_for(banded([Band { ..half, count: Int.max_value() }])) fails :bands_too_long
}

test "a pattern that she has no speed for is refused" {
  expect labor_for(banded([
    Band { pattern: "deer", colors: ["red"], length_cm: 5 },
  ])) fails :unknown_pattern("deer")
}

test "a total that would overflow is refused" {
  labor = labor_for(Piece { ..plain_cloth(), finishing_minutes: Int.max_value() })
  expect labor.total() fails :too_large
}
