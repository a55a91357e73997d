// Spreads a layout across a piece, as its stripes and its ground from left to right.

import ./piece { Layout, LayoutStripe, Piece, is_narrower_than_a_thread, max_layout_stripes }
import ./problem { Problem }
import ./units { Cm, Length }

// A color's name. A stripe's repeats share it, since thousands of copies of a long one would fill
// the memory.
pub type SharedColor = Frozen<Text>

// One stripe, or the ground.
pub data Section { color: SharedColor, width: Length }

pub fn spread(layout: Layout, piece: Piece) -> List<Section> {
  if not piece.stripes.is_empty() { fail Problem.layout_with_stripes }
  if has_too_many_stripes(layout) { fail Problem.too_many_stripes }

  left = layout.groups.flat_map(group => group.stripes.map(section_for).repeat(group.repeat))
  right: List<Section> = if layout.mirrored { left.reversed() } else { [] }
  left + ground_beside(left + right, piece) + right
}

fn section_for(stripe: LayoutStripe) -> Section {
  Section { color: Frozen.of(stripe.color), width: stripe.width_cm }
}

fn has_too_many_stripes(layout: Layout) -> Bool {
  var room = if layout.mirrored { max_layout_stripes / 2 } else { max_layout_stripes }
  for group in layout.groups {
    if i128(group.stripes.size) * group.repeat > room { return true }
    room -= group.stripes.size * group.repeat
  }

  false
}

// Returns the one section that the stripes leave, or no sections if they cover the piece.
fn ground_beside(stripes: [Section], piece: Piece) -> List<Section> {
  var room = piece.width_cm.units
  for stripe in stripes {
    if is_narrower_than_a_thread(stripe.width, piece.warp_threads_per_cm) {
      fail Problem.stripe_too_thin(stripe.color.value)
    }

    if stripe.width.units > room { fail Problem.stripes_too_wide }
    room -= stripe.width.units
  }

  if room == 0 { return [] }
  [Section { color: Frozen.of(piece.ground_color), width: Cm.units(room) }]
}
