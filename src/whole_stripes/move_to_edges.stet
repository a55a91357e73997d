// The first way to keep stripes whole: each seam of the even panels that cuts a stripe moves to one
// of that stripe's edges. That adds no panel, but may not fit the weaver's loom.

import ../panels { joined_width }
import ../piece { Piece }
import ../sections { Section, width_across }
import ../units { Length }
import ./rules { cuts_a_stripe, is_weavable }
import ./seam_positions { seam_after, seams_around, seams_of, widths_between }
import ./stripe_spans { Span, are_in_order, edges_around, is_inside, stripe_spans }

// Where a seam may go. If it cuts no stripe, both are where it already is.
data Choice { preferred: Int, other: Int }

// The first place that cuts no stripe, going left from a seam.
spec fn left_edge(seam: Int, sections: [Section], piece: Piece) -> Int {
  claim min(seam, 0) <= result <= seam
  claim result <= 0 or not cuts_a_stripe(result, sections, piece)
  claim every passed in result + 1..=seam { cuts_a_stripe(passed, sections, piece) }

  if seam <= 0 or not cuts_a_stripe(seam, sections, piece) { return seam }
  left_edge(seam - 1, sections, piece)
}

// The same, going right.
spec fn right_edge(seam: Int, sections: [Section], piece: Piece) -> Int {
  decreases piece.width_cm.units - seam

  claim seam <= result <= max(seam, piece.width_cm.units)
  claim result >= piece.width_cm.units or not cuts_a_stripe(result, sections, piece)
  claim every passed in seam..result { cuts_a_stripe(passed, sections, piece) }

  if seam >= piece.width_cm.units or not cuts_a_stripe(seam, sections, piece) { return seam }
  right_edge(seam + 1, sections, piece)
}

// The nearer edge, then the one that's nearer the piece's middle, and then the left one.
spec fn preferred_edge(seam: Int, sections: [Section], piece: Piece) -> Int {
  left = left_edge(seam, sections, piece)
  right = right_edge(seam, sections, piece)
  if seam - left < right - seam { return left }
  if seam - left > right - seam { return right }

  width = piece.width_cm.units
  if (2 * right - width).abs() < (2 * left - width).abs() { right } else { left }
}

// Whether each seam is on an edge of the stripe that it cut, or has stayed if it cut none, and each
// panel fits her loom.
spec fn is_a_move(
  moved: [Length],
  widths: [Length],
  sections: [Section],
  piece: Piece,
  limit: Length,
) -> Bool {
  moved.size == widths.size
    and (every width in moved { width <= limit })
    and every at in 0..=widths.size {
      seam_after(at, moved) == left_edge(seam_after(at, widths), sections, piece)
        or seam_after(at, moved) == right_edge(seam_after(at, widths), sections, piece)
    }
}

// Whether each seam has the edge that it prefers, or else that would make some panel too wide.
spec fn is_as_preferred(
  moved: [Length],
  widths: [Length],
  sections: [Section],
  piece: Piece,
  limit: Length,
) -> Bool {
  require moved.size == widths.size

  (every at in 0..=widths.size {
    seam_after(at, moved) == preferred_edge(seam_after(at, widths), sections, piece)
  })
    or any at in 1..=widths.size {
      preferred_edge(seam_after(at, widths), sections, piece)
          - preferred_edge(seam_after(at - 1, widths), sections, piece)
        > limit.units
    }
}

pub spec fn is_a_good_move(
  moved: [Length],
  widths: [Length],
  sections: [Section],
  piece: Piece,
  limit: Length,
) -> Bool {
  is_a_move(moved, widths, sections, piece, limit)
    and is_as_preferred(moved, widths, sections, piece, limit)
}

// Whether every choice of edges would make some panel too wide.
pub spec fn has_no_move(
  widths: [Length],
  sections: [Section],
  piece: Piece,
  limit: Length,
) -> Bool {
  every moved: List<Length> { not is_a_move(moved, widths, sections, piece, limit) }
}

// Takes the panels' widths from left to right, and returns them once the seams have moved.
// Returns none if every choice of edges makes some panel too wide.
pub fn move_to_edges(
  widths: [Length],
  sections: [Section],
  piece: Piece,
  limit: Length,
) -> List<Length>? {
  proved require width_across(sections) == piece.width_cm.units
  proved require joined_width(widths) == piece.width_cm.units
  proved require (widths.size - 1) * limit.units < piece.width_cm.units

  claim if result is some(moved) {
    is_weavable(moved, sections, piece, limit)
      and is_a_good_move(moved, widths, sections, piece, limit)
  } else {
    has_no_move(widths, sections, piece, limit)
  }

  choices = choices_for(seams_around(widths), sections, piece)
  prove every moved: List<Length> {
    if is_a_move(moved, widths, sections, piece, limit) {
      is_a_fit(seams_of(moved), choices, limit)
    }
  }

  seams = try choose(choices, limit)
  prove every at in 0..=widths.size {
    choices.map(choice => choice.preferred)[at]
      == preferred_edge(seam_after(at, widths), sections, piece)
  }

  prove seams[0] == 0 and seams[widths.size] == piece.width_cm.units

  // No two seams have met or crossed, since one panel fewer couldn't cover the piece.
  prove every at in 1..seams.size { seams[at - 1] < seams[at] } by {
    panels_reach_no_further(0, at - 1, seams, limit)        // the panels before this one
    panels_reach_no_further(at, widths.size, seams, limit)  // and those after it
  }

  prove every at, seam in seams { not cuts_a_stripe(seam, sections, piece) } by {
    an_edge_cuts_no_stripe(seam_after(at, widths), sections, piece)
  }

  widths_between(seams)
}

proof fn an_edge_cuts_no_stripe(seam: Int, sections: [Section], piece: Piece) {
  require width_across(sections) == piece.width_cm.units

  claim not cuts_a_stripe(left_edge(seam, sections, piece), sections, piece)
  claim not cuts_a_stripe(right_edge(seam, sections, piece), sections, piece)
}

spec fn is_offered(seam: Int, choice: Choice) -> Bool {
  seam == choice.preferred or seam == choice.other
}

spec fn panels_fit(seams: [Int], limit: Length) -> Bool {
  every at in 1..seams.size { seams[at] - seams[at - 1] <= limit.units }
}

spec fn is_a_fit(seams: [Int], choices: [Choice], limit: Length) -> Bool {
  seams.size == choices.size
    and panels_fit(seams, limit)
    and every at, seam in seams { is_offered(seam, choices[at]) }
}

proof fn panels_reach_no_further(from: Int, to: Int, seams: [Int], limit: Length) {
  require 0 <= from <= to < seams.size, panels_fit(seams, limit)

  claim seams[to] - seams[from] <= (to - from) * limit.units

  if from < to { panels_reach_no_further(from, to - 1, seams, limit) }
}

// From left to right, each seam gets the edge that it prefers if all the panels can still fit.
fn choose(choices: [Choice], limit: Length) -> List<Int>? {
  proved require every choice in choices { min(choice.preferred, choice.other) >= 0 }
  proved require choices.size >= 1 and choices[0].preferred == choices[0].other

  spec wished = choices.map(choice => choice.preferred)

  claim if result is some(chosen) {
    is_a_fit(chosen, choices, limit) and (chosen == wished or not panels_fit(wished, limit))
  } else {
    every other: List<Int> { not is_a_fit(other, choices, limit) }
  }

  var seams = try leftmost_fit(choices, limit)

  // A seam can only move right from there, which narrows the panel after it.
  for at in 1..seams.size {
    invariant is_a_fit(seams, choices, limit)
    invariant if panels_fit(wished, limit) {
      every i, seam in seams { seam <= wished[i] and (i >= at or seam == wished[i]) }
    }

    preferred = choices[at].preferred
    if preferred > seams[at] and preferred - seams[at - 1] <= limit.units { seams[at] = preferred }
  }

  seams
}

// Puts each seam on its left edge, unless that makes the panel after it too wide.
fn leftmost_fit(choices: [Choice], limit: Length) -> List<Int>? {
  proved require every choice in choices { min(choice.preferred, choice.other) >= 0 }
  proved require choices.size >= 1

  claim if result is some(leftmost) { is_a_fit(leftmost, choices, limit) }
  claim every other: List<Int> {
    if is_a_fit(other, choices, limit) {
      result is some(leftmost) and every at, seam in leftmost { seam <= other[at] }
    }
  }

  var seams = choices.map(choice => min(choice.preferred, choice.other))
  for at in reverse 0..seams.size - 1 {
    invariant seams.size == choices.size and every i, seam in seams { is_offered(seam, choices[i]) }
    invariant every i in at + 1..seams.size { seams[i] - seams[i - 1] <= limit.units }
    invariant every other: List<Int> {
      if is_a_fit(other, choices, limit) {
        every i, seam in seams { seam <= other[i] }
      }
    }

    if seams[at + 1] - seams[at] > limit.units {
      seams[at] = max(choices[at].preferred, choices[at].other)
      if seams[at + 1] - seams[at] > limit.units { return none }
    }
  }

  seams
}

spec fn is_the_choice_for(seam: Int, choice: Choice, sections: [Section], piece: Piece) -> Bool {
  choice.preferred == preferred_edge(seam, sections, piece)
    and min(choice.preferred, choice.other) == left_edge(seam, sections, piece)
    and max(choice.preferred, choice.other) == right_edge(seam, sections, piece)
}

fn choices_for(seams: [Int], sections: [Section], piece: Piece) -> List<Choice> {
  proved require width_across(sections) == piece.width_cm.units
  proved require every seam in seams { seam >= 0 }

  claim result.size == seams.size
  claim every at, choice in result { is_the_choice_for(seams[at], choice, sections, piece) }

  spans = stripe_spans(sections, piece)
  prove every seam in seams { has_the_spans_edges(seam, spans, sections, piece) } by {
    spans_end_at_the_edges(seam, spans, sections, piece)
  }

  seams.map(seam => choice_for(seam, spans, piece.width_cm))
}

fn choice_for(seam: Int, spans: [Span], width: Length) -> Choice {
  proved require are_in_order(spans, width.units) and seam >= 0

  (left, right) = edges_around(seam, spans)
  if prefers_left(seam, left, right, width) {
    Choice { preferred: left, other: right }
  } else {
    Choice { preferred: right, other: left }
  }
}

fn prefers_left(seam: Int, left: Int, right: Int, width: Length) -> Bool {
  proved require 0 <= left <= seam <= right

  to_left = seam - left
  to_right = right - seam

  // From a stripe's center, the right edge is nearer the piece's middle only in the left half.
  to_left < to_right or (to_left == to_right and seam >= width.units - seam)
}

spec fn has_the_spans_edges(seam: Int, spans: [Span], sections: [Section], piece: Piece) -> Bool {
  left = left_edge(seam, sections, piece)
  right = right_edge(seam, sections, piece)
  (is_inside(seam, spans) or (left == seam and right == seam)) and every span in spans {
    if span.left < seam < span.right { left == span.left and right == span.right }
  }
}

proof fn spans_end_at_the_edges(seam: Int, spans: [Span], sections: [Section], piece: Piece) {
  require are_in_order(spans, piece.width_cm.units)
  require every place: Int {
    is_inside(place, spans) == cuts_a_stripe(place, sections, piece)
  }

  claim has_the_spans_edges(seam, spans, sections, piece)
}
