import ./piece { Stripe, StripeGroup }
import ./samples { group_of, laid_out, layout_of, plain_cloth, sections_as_woven }

// The plain cloth is 80 cm wide, with a white ground and 20 threads to the centimeter.
fn across(groups: [StripeGroup], mirrored: Bool = false) -> List<Text> {
  spread(Layout { mirrored, groups }, plain_cloth()).map(each => "{each.color} {each.width}")
}

test "a layout with no groups is all ground" {
  expect across([], mirrored: each(false, true)) == ["white 80.00"]
}

test "groups run from the left, each with its repeats, and ground fills the right" {
  expect across([group_of([("red", 3)]), group_of([("blue", 1), ("red", 2)], repeat: 2)])
    == ["red 3.00", "blue 1.00", "red 2.00", "blue 1.00", "red 2.00", "white 71.00"]
}

test "mirrored stripes also run inward from the right, and ground fills the middle" {
  expect across([group_of([("red", 3), ("blue", 1)])], mirrored: true)
    == ["red 3.00", "blue 1.00", "white 72.00", "blue 1.00", "red 3.00"]
}

test "a layout's stripes may fill the width, but not pass it" {
  expect across([group_of([("red", 80)])]) == ["red 80.00"]
  expect across([group_of([("red", 80.01)])]) fails :stripes_too_wide
  expect across([group_of([("red", 40)])], mirrored: true) == ["red 40.00", "red 40.00"]
  expect across([group_of([("red", 40.01)])], mirrored: true) fails :stripes_too_wide
  expect across([group_of([("red", Cm.units(Int.max_value()))], repeat: 9)]) fails :stripes_too_wide
}

test "a layout's stripe has to be at least one thread wide, but its ground needn't be" {
  expect across([group_of([("red", 0.05)])]) == ["red 0.05", "white 79.95"]
  expect across([group_of([("red", 1), ("blue", 0.04)])]) fails :stripe_too_thin("blue")
  expect across([group_of([("red", 79.99)])]) == ["red 79.99", "white 0.01"]
}

test "a layout may have 10,000 stripes once repeated and mirrored, besides its ground" {
  wide = Piece { ..plain_cloth(), width_cm: 20_000 }
  (mirrored, repeat) = each((false, 5000), (true, 2500))
  most = group_of([("red", 1), ("blue", 1)], repeat)
  expect spread(Layout { mirrored, groups: [most] }, wide).size == 10_001

  more = group_of([("red", 1)], repeat: each(1, Int.max_value()))
  expect spread(Layout { mirrored, groups: [most, more] }, wide) fails :too_many_stripes
}

test "a piece can't have both a layout and stripes" {
  striped = Piece { ..plain_cloth(), stripes: [Stripe { color: "red", width_cm: 1 }] }
  expect spread(Layout {}, striped) fails :layout_with_stripes
}

fn woven(stripes: [(Str, Length)], width: Length, mirrored: Bool = true) -> List<Text> {
  piece = laid_out(layout_of(stripes, mirrored), width)
  sections_as_woven(piece).map(each => "{each.color} {each.width}")
}

test "a middle ground takes its neighbors' color only if it gets no thread" {
  expect woven([("red", 39.99)], width: 80) == ["red 39.99", "red 0.02", "red 39.99"]

  // This ground is narrower still, but the middle thread of 1,601 has its center there.
  expect woven([("red", 40)], width: 80.01) == ["red 40.00", "white 0.01", "red 40.00"]
}

test "a ground at the right edge stays ground, even with no thread" {
  expect woven([("blue", 1), ("red", 78.99)], width: 80, mirrored: false)
    == ["blue 1.00", "red 78.99", "white 0.01"]
}
