// Divides a piece into panels that fit the weaver's loom and keep its stripes whole.

import ./edges {
  Choice, an_edge_cuts_no_stripe, choices_for, left_edge, preferred_edge, right_edge, stripe_spans,
}
import ./panels { even_widths, joined_width }
import ./piece { Piece, panels_allowed }
import ./placing { is_a_division, place_seams }
import ./problem { Problem }
import ./sections { Section, width_across }
import ./units { Length }
import ./whole_stripes/rules {
  cuts_a_stripe, is_weavable, lacks_room, outruns_a_panel, takes_at_least,
}
import ./whole_stripes/seam_positions { seam_after, seams_around, seams_of, widths_between }

// Whether each seam is on an edge of the stripe that it cut, or has stayed if it cut none, and each
// panel fits her loom.
pub spec fn is_a_move(
  moved: [Length],
  widths: [Length],
  sections: [Section],
  piece: Piece,
  limit: Length,
) -> Bool {
  moved.size == widths.size
    and (every width in moved { width <= limit })
    and every at in 0..=widths.size {
      seam_after(at, moved) == left_edge(seam_after(at, widths), sections, piece)
        or seam_after(at, moved) == right_edge(seam_after(at, widths), sections, piece)
    }
}

// Whether every choice of edges would make some panel too wide.
spec fn has_no_move(widths: [Length], sections: [Section], piece: Piece, limit: Length) -> Bool {
  every moved: List<Length> { not is_a_move(moved, widths, sections, piece, limit) }
}

// Whether each seam has the edge that it prefers, or else that would make some panel too wide.
pub spec fn is_as_preferred(
  moved: [Length],
  widths: [Length],
  sections: [Section],
  piece: Piece,
  limit: Length,
) -> Bool {
  require moved.size == widths.size

  (every at in 0..=widths.size {
    seam_after(at, moved) == preferred_edge(seam_after(at, widths), sections, piece)
  })
    or any at in 1..=widths.size {
      preferred_edge(seam_after(at, widths), sections, piece)
          - preferred_edge(seam_after(at - 1, widths), sections, piece)
        > limit.units
    }
}

// Whether these are the fewest panels that she could weave, and are the even ones with their seams
// moved if any such move fits.
pub spec fn are_the_right_panels(
  widths: [Length],
  sections: [Section],
  piece: Piece,
  limit: Length,
) -> Bool {
  is_weavable(widths, sections, piece, limit)
    and takes_at_least(widths.size, sections, piece, limit)
    and even_widths(piece.width_cm, limit) is some(even)
    and ((is_a_move(widths, even, sections, piece, limit)
        and is_as_preferred(widths, even, sections, piece, limit))
      or has_no_move(even, sections, piece, limit))
}

// Returns the panels' widths, from left to right.
pub fn panel_widths(sections: [Section], piece: Piece, limit: Length) -> List<Length> {
  proved require width_across(sections) == piece.width_cm.units

  claim if succeeds {
    are_the_right_panels(result, sections, piece, limit) and result.size <= panels_allowed()
  }

  claim if fails Problem(problem) { lacks_room(sections, piece, limit, problem) }

  // Too many panels aren't refused here, since a stripe that's too wide is named first.
  if even_widths(piece.width_cm, limit) is some(even)
      and move_to_edges(even, sections, piece, limit) is some(moved) {
    proof the_width_takes_at_least(even.size, sections, piece, limit)
    return moved
  }

  divide_afresh(sections, piece, limit)
}

proof fn the_width_takes_at_least(count: Int, sections: [Section], piece: Piece, limit: Length) {
  require (count - 1) * limit.units < piece.width_cm.units

  claim takes_at_least(count, sections, piece, limit)

  prove every widths: List<Length> {
    if is_weavable(widths, sections, piece, limit) { widths.size >= count }
  } by {
    prove joined_width(widths) <= widths.size * limit.units
  }
}

fn divide_afresh(sections: [Section], piece: Piece, limit: Length) -> List<Length> {
  proved require width_across(sections) == piece.width_cm.units

  claim if succeeds {
    is_weavable(result, sections, piece, limit) and result.size <= panels_allowed()
  }

  claim if succeeds { takes_at_least(result.size, sections, piece, limit) }
  claim if fails Problem(problem) { lacks_room(sections, piece, limit, problem) }

  spans = stripe_spans(sections, piece)
  if spans.first_where(span => span.right - span.left > limit.units) is some(wide) {
    prove every widths: List<Length> { not is_weavable(widths, sections, piece, limit) } by {
      no_seam_passes_a_wide_stripe(widths.size, widths, wide.left, sections, piece, limit)
    }

    fail Problem.stripe_wider_than_limit(wide.color.value)
  }

  prove every widths: List<Length> {
    if is_weavable(widths, sections, piece, limit) {
      is_a_division(seams_of(widths), spans, piece.width_cm, limit)
    }
  }

  widths_between(place_seams(spans, piece.width_cm, limit))
}

proof fn no_seam_passes_a_wide_stripe(
  count: Int,
  widths: [Length],
  left: Int,
  sections: [Section],
  piece: Piece,
  limit: Length,
) {
  require 0 <= count <= widths.size, left >= 0, outruns_a_panel(left, sections, piece, limit)

  claim if is_weavable(widths, sections, piece, limit) { seam_after(count, widths) <= left }

  if count > 0 {
    no_seam_passes_a_wide_stripe(count - 1, widths, left, sections, piece, limit)
  }
}

// Takes the panels' widths from left to right, and returns them once the seams have moved.
fn move_to_edges(
  widths: [Length],
  sections: [Section],
  piece: Piece,
  limit: Length,
) -> List<Length>? {
  proved require width_across(sections) == piece.width_cm.units
  proved require joined_width(widths) == piece.width_cm.units
  proved require (widths.size - 1) * limit.units < piece.width_cm.units

  claim if result is some(moved) {
    is_weavable(moved, sections, piece, limit)
      and is_a_move(moved, widths, sections, piece, limit)
      and is_as_preferred(moved, widths, sections, piece, limit)
  } else {
    has_no_move(widths, sections, piece, limit)
  }

  choices = choices_for(seams_around(widths), sections, piece)
  prove every moved: List<Length> {
    if is_a_move(moved, widths, sections, piece, limit) {
      is_a_fit(seams_of(moved), choices, limit)
    }
  }

  seams = try choose(choices, limit)
  prove every at in 0..=widths.size {
    choices.map(choice => choice.preferred)[at]
      == preferred_edge(seam_after(at, widths), sections, piece)
  }

  prove seams[0] == 0 and seams[widths.size] == piece.width_cm.units

  // No two seams have met or crossed, since one panel fewer couldn't cover the piece.
  prove every at in 1..seams.size { seams[at - 1] < seams[at] } by {
    panels_reach_no_further(0, at - 1, seams, limit)        // the panels before this one
    panels_reach_no_further(at, widths.size, seams, limit)  // and those after it
  }

  prove every at, seam in seams { not cuts_a_stripe(seam, sections, piece) } by {
    an_edge_cuts_no_stripe(seam_after(at, widths), sections, piece)
  }

  widths_between(seams)
}

spec fn is_offered(seam: Int, choice: Choice) -> Bool {
  seam == choice.preferred or seam == choice.other
}

spec fn panels_fit(seams: [Int], limit: Length) -> Bool {
  every at in 1..seams.size { seams[at] - seams[at - 1] <= limit.units }
}

spec fn is_a_fit(seams: [Int], choices: [Choice], limit: Length) -> Bool {
  seams.size == choices.size
    and panels_fit(seams, limit)
    and every at, seam in seams { is_offered(seam, choices[at]) }
}

proof fn panels_reach_no_further(from: Int, to: Int, seams: [Int], limit: Length) {
  require 0 <= from <= to < seams.size, panels_fit(seams, limit)

  claim seams[to] - seams[from] <= (to - from) * limit.units

  if from < to { panels_reach_no_further(from, to - 1, seams, limit) }
}

// From left to right, each seam gets the edge that it prefers if all the panels can still fit.
fn choose(choices: [Choice], limit: Length) -> List<Int>? {
  proved require every choice in choices { min(choice.preferred, choice.other) >= 0 }
  proved require choices.size >= 1 and choices[0].preferred == choices[0].other

  spec wished = choices.map(choice => choice.preferred)

  claim if result is some(chosen) {
    is_a_fit(chosen, choices, limit) and (chosen == wished or not panels_fit(wished, limit))
  } else {
    every other: List<Int> { not is_a_fit(other, choices, limit) }
  }

  var seams = try leftmost_fit(choices, limit)

  // A seam can only move right from there, which narrows the panel after it.
  for at in 1..seams.size {
    invariant is_a_fit(seams, choices, limit)
    invariant if panels_fit(wished, limit) {
      every i, seam in seams { seam <= wished[i] and (i >= at or seam == wished[i]) }
    }

    preferred = choices[at].preferred
    if preferred > seams[at] and preferred - seams[at - 1] <= limit.units { seams[at] = preferred }
  }

  seams
}

// Puts each seam on its left edge, unless that makes the panel after it too wide.
fn leftmost_fit(choices: [Choice], limit: Length) -> List<Int>? {
  proved require every choice in choices { min(choice.preferred, choice.other) >= 0 }
  proved require choices.size >= 1

  claim if result is some(leftmost) { is_a_fit(leftmost, choices, limit) }
  claim every other: List<Int> {
    if is_a_fit(other, choices, limit) {
      result is some(leftmost) and every at, seam in leftmost { seam <= other[at] }
    }
  }

  var seams = choices.map(choice => min(choice.preferred, choice.other))
  for at in reverse 0..seams.size - 1 {
    invariant seams.size == choices.size and every i, seam in seams { is_offered(seam, choices[i]) }
    invariant every i in at + 1..seams.size { seams[i] - seams[i - 1] <= limit.units }
    invariant every other: List<Int> {
      if is_a_fit(other, choices, limit) {
        every i, seam in seams { seam <= other[i] }
      }
    }

    if seams[at + 1] - seams[at] > limit.units {
      seams[at] = max(choices[at].preferred, choices[at].other)
      if seams[at + 1] - seams[at] > limit.units { return none }
    }
  }

  seams
}
