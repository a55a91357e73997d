// Divides a piece into panels that fit the weaver's loom and keep its stripes whole. It moves the
// even panels' seams to their stripes' edges if that fits, and otherwise places them all afresh.
// whole_stripes/ has a file for each way, and rules.stet there says what both must do.

import ./panels { even_widths, joined_width }
import ./piece { Piece, panels_allowed }
import ./problem { Problem }
import ./sections { Section, width_across }
import ./units { Length }
import ./whole_stripes/move_to_edges { has_no_move, is_a_good_move, move_to_edges }
import ./whole_stripes/place_afresh { place_afresh }
import ./whole_stripes/rules { is_weavable, lacks_room, takes_at_least }

// Whether these are the fewest panels that she could weave, and are the even ones with their seams
// moved if any such move fits.
pub spec fn are_the_right_panels(
  widths: [Length],
  sections: [Section],
  piece: Piece,
  limit: Length,
) -> Bool {
  is_weavable(widths, sections, piece, limit)
    and takes_at_least(widths.size, sections, piece, limit)
    and even_widths(piece.width_cm, limit) is some(even)
    and (is_a_good_move(widths, even, sections, piece, limit)
      or has_no_move(even, sections, piece, limit))
}

// Returns the panels' widths, from left to right.
pub fn panel_widths(sections: [Section], piece: Piece, limit: Length) -> List<Length> {
  proved require width_across(sections) == piece.width_cm.units

  claim if succeeds {
    are_the_right_panels(result, sections, piece, limit) and result.size <= panels_allowed()
  }

  claim if fails Problem(problem) { lacks_room(sections, piece, limit, problem) }

  // Too many even panels aren't refused here, since a stripe that's too wide is named first.
  if even_widths(piece.width_cm, limit) is some(even)
      and move_to_edges(even, sections, piece, limit) is some(moved) {
    proof the_width_takes_at_least(even.size, sections, piece, limit)
    return moved
  }

  place_afresh(sections, piece, limit)
}

proof fn the_width_takes_at_least(count: Int, sections: [Section], piece: Piece, limit: Length) {
  require (count - 1) * limit.units < piece.width_cm.units

  claim takes_at_least(count, sections, piece, limit)

  prove every widths: List<Length> {
    if is_weavable(widths, sections, piece, limit) { widths.size >= count }
  } by {
    prove joined_width(widths) <= widths.size * limit.units
  }
}
