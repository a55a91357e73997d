// Spreads a layout across a piece, as its stripes and its ground from left to right.

import ./piece {
  Layout, Piece, StripeGroup, count_across, holds_a_thread, is_narrower_than_a_thread,
  max_layout_stripes, stripes_allowed, thread_total,
}
import ./problem { Problem }
import ./spacing { Spacing, centers_before }
import ./units { Cm, Count, Length }

// A color's name. A stripe's repeats share it, since thousands of copies of a long one would fill
// the memory.
pub type SharedColor = Frozen<Text>

// One stripe, or the ground.
pub data Section { color: SharedColor, width: Length }

pub spec fn width_across(sections: [Section]) -> Int { sections.sum(each => each.width.units) }

spec fn stripes_in(group: StripeGroup) -> [Section] {
  group.stripes
    .map(stripe => Section { color: Frozen.of(stripe.color), width: stripe.width_cm })
    .repeat(group.repeat)
}

pub spec fn left_stripes(layout: Layout) -> [Section] {
  layout.groups.flat_map(group => stripes_in(group))
}

pub spec fn right_stripes(layout: Layout) -> [Section] {
  if layout.mirrored { left_stripes(layout).reversed() } else { [] }
}

spec fn ground_width(layout: Layout, piece: Piece) -> Int {
  piece.width_cm.units - width_across(left_stripes(layout)) - width_across(right_stripes(layout))
}

// All that the layout asks for, from left to right.
pub spec fn sections_of(layout: Layout, piece: Piece) -> [Section] {
  width = ground_width(layout, piece)
  if width <= 0 { return left_stripes(layout) + right_stripes(layout) }

  ground = Section { color: Frozen.of(piece.ground_color), width: Cm.units(width) }
  left_stripes(layout) + [ground] + right_stripes(layout)
}

// Whether the ground is between two stripes, and gets no thread.
spec fn hides_its_ground(layout: Layout, piece: Piece) -> Bool {
  from = width_across(left_stripes(layout))
  to = from + ground_width(layout, piece)
  right_stripes(layout).size > 0
    and from < to
    and Count.of(thread_total(piece)) is some(threads)
    and centers_before(from, Spacing { width: piece.width_cm, threads })
      == centers_before(to, Spacing { width: piece.width_cm, threads })
}

// The sections as they look in the cloth, where a hidden ground is part of the stripes beside it.
pub spec fn woven_sections(layout: Layout, piece: Piece) -> [Section] {
  if not hides_its_ground(layout, piece) { return sections_of(layout, piece) }

  left = left_stripes(layout)
  middle = Section {
    color: left[left.size - 1].color,
    width: Cm.units(ground_width(layout, piece)),
  }

  left + [middle] + right_stripes(layout)
}

spec fn stripe_count(layout: Layout) -> Int {
  layout.groups.sum(group => group.stripes.size * group.repeat)
    * if layout.mirrored { 2 } else { 1 }
}

pub spec fn layout_fits(layout: Layout, piece: Piece) -> Bool {
  piece.stripes.size == 0
    and stripe_count(layout) <= stripes_allowed()
    and ground_width(layout, piece) >= 0
    and every stripe in left_stripes(layout) { holds_a_thread(stripe.width.units, piece) }
}

// Whether the layout really has this problem.
pub spec fn has_problem(layout: Layout, piece: Piece, problem: Problem) -> Bool {
  match problem {
    :layout_with_stripes => piece.stripes.size > 0
    :too_many_stripes => stripe_count(layout) > stripes_allowed()
    :stripes_too_wide => ground_width(layout, piece) < 0
    :stripe_too_thin(color) => any stripe in left_stripes(layout) + right_stripes(layout) {
      stripe.color.value == color and not holds_a_thread(stripe.width.units, piece)
    }
    else => false
  }
}

pub fn spread(layout: Layout, piece: Piece) -> List<Section> {
  claim if fails Problem(problem) { has_problem(layout, piece, problem) }
  claim if succeeds {
    layout_fits(layout, piece) and result == sections_of(layout, piece)
  }

  claim if succeeds { width_across(result) == piece.width_cm.units }

  if not piece.stripes.is_empty() { fail Problem.layout_with_stripes }
  if has_too_many_stripes(layout) { fail Problem.too_many_stripes }

  left = layout.groups.flat_map(repeats_of)
  right: List<Section> = if layout.mirrored { left.reversed() } else { [] }
  prove left == left_stripes(layout)
  prove right == right_stripes(layout)
  left + ground_beside(left + right, piece) + right
}

// Gives a middle ground that gets no thread the color of the stripes on either side of it.
pub fn as_woven(take sections: List<Section>, layout: Layout, piece: Piece) -> List<Section> {
  proved require sections == sections_of(layout, piece)
  proved require width_across(sections) == piece.width_cm.units

  claim succeeds or fails :too_large
  claim if succeeds { result == woven_sections(layout, piece) }
  claim if succeeds { width_across(result) == piece.width_cm.units }

  // Mirrored stripes come in pairs, so a section that's left over is the ground between them.
  middle = sections.size / 2
  if not layout.mirrored or middle == 0 or sections.size % 2 == 0 { return sections }

  threads = count_across(piece.width_cm, piece.warp_threads_per_cm)
  spacing = Spacing { width: piece.width_cm, threads }
  ground = sections[middle].width.units
  from = (piece.width_cm.units - ground) / 2
  if spacing.threads_before(from) == spacing.threads_before(from + ground) {
    sections[middle].color = sections[middle - 1].color
  }

  sections
}

fn repeats_of(group: StripeGroup) -> List<Section> {
  claim result == stripes_in(group)

  once =
    group.stripes.map(stripe => Section { color: Frozen.of(stripe.color), width: stripe.width_cm })
  var stripes = List<Section>()
  for done in 0..group.repeat {
    invariant stripes == once.repeat(done)

    stripes.extend(once)
  }

  stripes
}

fn has_too_many_stripes(layout: Layout) -> Bool {
  claim result == (stripe_count(layout) > stripes_allowed())

  var room = if layout.mirrored { max_layout_stripes / 2 } else { max_layout_stripes }
  for group in layout.groups {
    if i128(group.stripes.size) * group.repeat > room { return true }
    room -= group.stripes.size * group.repeat
  }

  false
}

// Returns the one section that the stripes leave, or no sections if they cover the piece.
fn ground_beside(stripes: [Section], piece: Piece) -> List<Section> {
  var room = piece.width_cm.units
  for at, stripe in stripes {
    invariant room >= 0 and room == piece.width_cm.units - width_across(stripes[..at])

    if is_narrower_than_a_thread(stripe.width, piece.warp_threads_per_cm) {
      fail Problem.stripe_too_thin(stripe.color.value)
    }

    if stripe.width.units > room { fail Problem.stripes_too_wide }
    room -= stripe.width.units
  }

  if room == 0 { return [] }
  [Section { color: Frozen.of(piece.ground_color), width: Cm.units(room) }]
}

pub proof fn mirrored_sections_read_the_same(layout: Layout, piece: Piece) {
  require layout.mirrored

  claim sections_of(layout, piece) == sections_of(layout, piece).reversed()
}
