// Divides a piece into panels that fit the weaver's loom and keep its stripes whole.

import ./panels { even_widths, joined_width }
import ./piece { Piece, panels_allowed }
import ./placing { is_a_division, place_seams }
import ./problem { Problem }
import ./sections { Section, width_across }
import ./units { Length }
import ./whole_stripes/move_to_edges { has_no_move, is_a_good_move, move_to_edges }
import ./whole_stripes/rules { is_weavable, lacks_room, outruns_a_panel, takes_at_least }
import ./whole_stripes/seam_positions { seam_after, seams_of, widths_between }
import ./whole_stripes/stripe_spans { stripe_spans }

// Whether these are the fewest panels that she could weave, and are the even ones with their seams
// moved if any such move fits.
pub spec fn are_the_right_panels(
  widths: [Length],
  sections: [Section],
  piece: Piece,
  limit: Length,
) -> Bool {
  is_weavable(widths, sections, piece, limit)
    and takes_at_least(widths.size, sections, piece, limit)
    and even_widths(piece.width_cm, limit) is some(even)
    and (is_a_good_move(widths, even, sections, piece, limit)
      or has_no_move(even, sections, piece, limit))
}

// Returns the panels' widths, from left to right.
pub fn panel_widths(sections: [Section], piece: Piece, limit: Length) -> List<Length> {
  proved require width_across(sections) == piece.width_cm.units

  claim if succeeds {
    are_the_right_panels(result, sections, piece, limit) and result.size <= panels_allowed()
  }

  claim if fails Problem(problem) { lacks_room(sections, piece, limit, problem) }

  // Too many panels aren't refused here, since a stripe that's too wide is named first.
  if even_widths(piece.width_cm, limit) is some(even)
      and move_to_edges(even, sections, piece, limit) is some(moved) {
    proof the_width_takes_at_least(even.size, sections, piece, limit)
    return moved
  }

  divide_afresh(sections, piece, limit)
}

proof fn the_width_takes_at_least(count: Int, sections: [Section], piece: Piece, limit: Length) {
  require (count - 1) * limit.units < piece.width_cm.units

  claim takes_at_least(count, sections, piece, limit)

  prove every widths: List<Length> {
    if is_weavable(widths, sections, piece, limit) { widths.size >= count }
  } by {
    prove joined_width(widths) <= widths.size * limit.units
  }
}

fn divide_afresh(sections: [Section], piece: Piece, limit: Length) -> List<Length> {
  proved require width_across(sections) == piece.width_cm.units

  claim if succeeds {
    is_weavable(result, sections, piece, limit) and result.size <= panels_allowed()
  }

  claim if succeeds { takes_at_least(result.size, sections, piece, limit) }
  claim if fails Problem(problem) { lacks_room(sections, piece, limit, problem) }

  spans = stripe_spans(sections, piece)
  if spans.first_where(span => span.right - span.left > limit.units) is some(wide) {
    prove every widths: List<Length> { not is_weavable(widths, sections, piece, limit) } by {
      no_seam_passes_a_wide_stripe(widths.size, widths, wide.left, sections, piece, limit)
    }

    fail Problem.stripe_wider_than_limit(wide.color.value)
  }

  prove every widths: List<Length> {
    if is_weavable(widths, sections, piece, limit) {
      is_a_division(seams_of(widths), spans, piece.width_cm, limit)
    }
  }

  widths_between(place_seams(spans, piece.width_cm, limit))
}

proof fn no_seam_passes_a_wide_stripe(
  count: Int,
  widths: [Length],
  left: Int,
  sections: [Section],
  piece: Piece,
  limit: Length,
) {
  require 0 <= count <= widths.size, left >= 0, outruns_a_panel(left, sections, piece, limit)

  claim if is_weavable(widths, sections, piece, limit) { seam_after(count, widths) <= left }

  if count > 0 {
    no_seam_passes_a_wide_stripe(count - 1, widths, left, sections, piece, limit)
  }
}
