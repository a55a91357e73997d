// Shows that a seam which cuts none of the woven sections cuts no stripe, whether as she entered it
// or as its threads lie. Only proofs use this.

import ../piece { Layout, Piece, holds_a_thread, thread_total }
import ../plan { a_section_gets_its_part, follows_the_sections, holder_of, start_of }
import ../sections {
  SharedColor, layout_fits, left_stripes, sections_of, width_across, woven_sections,
}
import ../spacing { Spacing, a_stretch_gets_its_part, all_centers_are_inside, centers_before }
import ./rules { cuts_a_stripe }

pub proof fn a_hidden_ground_only_adds_cuts(seam: Int, layout: Layout, piece: Piece) {
  spec entered = sections_of(layout, piece)
  spec woven = woven_sections(layout, piece)

  claim if cuts_a_stripe(seam, entered, piece) { cuts_a_stripe(seam, woven, piece) }
}

// Whether these are the colors of the layout's threads.
spec fn is_wound_from(
  colors: [SharedColor],
  layout: Layout,
  piece: Piece,
  spacing: Spacing,
) -> Bool {
  layout_fits(layout, piece)
    and width_across(sections_of(layout, piece)) == piece.width_cm.units
    and spacing.width == piece.width_cm
    and spacing.threads == thread_total(piece)
    and colors.size == spacing.threads
    and follows_the_sections(colors, sections_of(layout, piece), spacing)
}

proof fn a_woven_section_has_its_threads(
  at: Int,
  colors: [SharedColor],
  layout: Layout,
  piece: Piece,
  spacing: Spacing,
) {
  spec entered = sections_of(layout, piece)
  spec woven = woven_sections(layout, piece)

  require is_wound_from(colors, layout, piece, spacing), 0 <= at < woven.size

  spec from = start_of(at, woven, spacing)
  spec to = start_of(at + 1, woven, spacing)

  claim every thread in from..to {
    0 <= thread < colors.size and colors[thread] == woven[at].color
  }

  claim if 0 < at < woven.size - 1 { from < to or woven[at].color == woven[at - 1].color }

  a_section_gets_its_part(at, entered, piece, spacing.threads)
  prove from == start_of(at, entered, spacing) and to == start_of(at + 1, entered, spacing)
  if at == left_stripes(layout).size {
    prove entered[..at] == left_stripes(layout)
  } else {
    prove holds_a_thread(entered[at].width.units, piece)
  }
}

pub proof fn a_seam_between_like_threads_cuts(
  seam: Int,
  colors: [SharedColor],
  layout: Layout,
  piece: Piece,
  spacing: Spacing,
) {
  require is_wound_from(colors, layout, piece, spacing)

  spec woven = woven_sections(layout, piece)
  spec next = centers_before(seam, spacing)

  claim if 0 < next < colors.size and colors[next - 1] == colors[next] {
    colors[next].value == piece.ground_color or cuts_a_stripe(seam, woven, piece)
  }

  if 0 < next < colors.size
      and colors[next - 1] == colors[next]
      and colors[next].value != piece.ground_color {
    all_centers_are_inside(spacing)
    at = holder_of(next - 1, woven.size, woven, spacing)
    a_woven_section_has_its_threads(at, colors, layout, piece, spacing)
    if seam <= width_across(woven[..at]) {
      a_stretch_gets_its_part(seam, width_across(woven[..at]), spacing)
    }

    the_color_runs_past_the_seam(at, seam, colors, layout, piece, spacing)
  }
}

// Walks right from the section that holds the last thread before the seam. Each section on the way
// has no thread or begins with the next one, and either way it has the same color.
proof fn the_color_runs_past_the_seam(
  at: Int,
  seam: Int,
  colors: [SharedColor],
  layout: Layout,
  piece: Piece,
  spacing: Spacing,
) {
  spec woven = woven_sections(layout, piece)
  spec next = centers_before(seam, spacing)

  require is_wound_from(colors, layout, piece, spacing), width_across(woven) == spacing.width.units
  require 0 <= at < woven.size, width_across(woven[..at]) < seam
  require 0 <= next < colors.size, next <= start_of(at + 1, woven, spacing)
  require woven[at].color == colors[next], colors[next].value != piece.ground_color
  decreases woven.size - at

  claim cuts_a_stripe(seam, woven, piece)

  right = width_across(woven[..at + 1])
  if seam >= right {
    all_centers_are_inside(spacing)
    a_stretch_gets_its_part(right, seam, spacing)
    a_woven_section_has_its_threads(at + 1, colors, layout, piece, spacing)
    prove woven[at + 1].color == woven[at].color
    if seam > right {
      the_color_runs_past_the_seam(at + 1, seam, colors, layout, piece, spacing)
    }
  }
}
