// Finds the stripe that a seam would cut, and which of its edges the seam prefers. A position is in
// hundredths of a centimeter from the left of the piece.

import ./piece { Piece }
import ./sections { Section, SharedColor, width_across }
import ./units { Length }
import ./whole_stripes/rules { cuts_a_stripe, cuts_section }

// A stripe, together with its neighbors of the same color.
pub data Span { color: SharedColor, left: Int, right: Int }

// Where a seam may go. If it cuts no stripe, both are where it already is.
pub data Choice { preferred: Int, other: Int }

// The first place that cuts no stripe, going left from a seam.
pub spec fn left_edge(seam: Int, sections: [Section], piece: Piece) -> Int {
  claim min(seam, 0) <= result <= seam
  claim result <= 0 or not cuts_a_stripe(result, sections, piece)
  claim every passed in result + 1..=seam { cuts_a_stripe(passed, sections, piece) }

  if seam <= 0 or not cuts_a_stripe(seam, sections, piece) { return seam }
  left_edge(seam - 1, sections, piece)
}

// The same, going right.
pub spec fn right_edge(seam: Int, sections: [Section], piece: Piece) -> Int {
  decreases piece.width_cm.units - seam

  claim seam <= result <= max(seam, piece.width_cm.units)
  claim result >= piece.width_cm.units or not cuts_a_stripe(result, sections, piece)
  claim every passed in seam..result { cuts_a_stripe(passed, sections, piece) }

  if seam >= piece.width_cm.units or not cuts_a_stripe(seam, sections, piece) { return seam }
  right_edge(seam + 1, sections, piece)
}

pub proof fn an_edge_cuts_no_stripe(seam: Int, sections: [Section], piece: Piece) {
  require width_across(sections) == piece.width_cm.units

  claim not cuts_a_stripe(left_edge(seam, sections, piece), sections, piece)
  claim not cuts_a_stripe(right_edge(seam, sections, piece), sections, piece)
}

// The nearer edge, then the one that's nearer the piece's middle, and then the left one.
pub spec fn preferred_edge(seam: Int, sections: [Section], piece: Piece) -> Int {
  left = left_edge(seam, sections, piece)
  right = right_edge(seam, sections, piece)
  if seam - left < right - seam { return left }
  if seam - left > right - seam { return right }

  width = piece.width_cm.units
  if (2 * right - width).abs() < (2 * left - width).abs() { right } else { left }
}

pub spec fn is_the_choice_for(
  seam: Int,
  choice: Choice,
  sections: [Section],
  piece: Piece,
) -> Bool {
  choice.preferred == preferred_edge(seam, sections, piece)
    and min(choice.preferred, choice.other) == left_edge(seam, sections, piece)
    and max(choice.preferred, choice.other) == right_edge(seam, sections, piece)
}

pub fn choices_for(seams: [Int], sections: [Section], piece: Piece) -> List<Choice> {
  proved require width_across(sections) == piece.width_cm.units
  proved require every seam in seams { seam >= 0 }

  claim result.size == seams.size
  claim every at, choice in result { is_the_choice_for(seams[at], choice, sections, piece) }

  spans = stripe_spans(sections, piece)
  prove every seam in seams { has_the_spans_edges(seam, spans, sections, piece) } by {
    spans_end_at_the_edges(seam, spans, sections, piece)
  }

  seams.map(seam => choice_for(seam, spans, piece.width_cm))
}

// A stripe of the ground's color is left out, since it counts as ground.
pub fn stripe_spans(sections: [Section], piece: Piece) -> List<Span> {
  proved require width_across(sections) == piece.width_cm.units

  claim are_in_order(result, piece.width_cm.units)
  claim every span in result { begins_a_section(span, sections) }
  claim every seam: Int {
    is_inside(seam, result) == cuts_a_stripe(seam, sections, piece)
  }

  var spans = List<Span>(), left = 0
  for at, section in sections {
    invariant left == width_across(sections[..at]) and are_in_order(spans, left)
    invariant if at > 0 and sections[at - 1].color.value != piece.ground_color {
      spans.size > 0 and spans[spans.size - 1].right == left
    }

    invariant every seam: Int {
      is_inside(seam, spans) == any done in 0..at { cuts_section(seam, done, sections, piece) }
    }

    right = left + section.width.units
    if section.color.value != piece.ground_color {
      if at > 0 and sections[at - 1].color == section.color {
        spans[spans.size - 1].right = right
      } else {
        spans.push(Span { color: section.color, left, right })
      }
    }

    left = right
  }

  spans
}

spec fn begins_a_section(span: Span, sections: [Section]) -> Bool {
  any at in 0..sections.size {
    sections[at].color == span.color and width_across(sections[..at]) == span.left
  }
}

pub spec fn is_inside(seam: Int, spans: [Span]) -> Bool {
  any span in spans { span.left < seam < span.right }
}

pub spec fn are_in_order(spans: [Span], width: Int) -> Bool {
  every at, span in spans {
    0 <= span.left < span.right <= width
      and every earlier in 0..at { spans[earlier].right <= span.left }
  }
}

spec fn has_the_spans_edges(seam: Int, spans: [Span], sections: [Section], piece: Piece) -> Bool {
  left = left_edge(seam, sections, piece)
  right = right_edge(seam, sections, piece)
  (is_inside(seam, spans) or (left == seam and right == seam)) and every span in spans {
    if span.left < seam < span.right { left == span.left and right == span.right }
  }
}

proof fn spans_end_at_the_edges(seam: Int, spans: [Span], sections: [Section], piece: Piece) {
  require are_in_order(spans, piece.width_cm.units)
  require every place: Int {
    is_inside(place, spans) == cuts_a_stripe(place, sections, piece)
  }

  claim has_the_spans_edges(seam, spans, sections, piece)
}

// The left and right edges of the stripe that a seam cuts. If it cuts none, both are the seam.
pub fn edges_around(seam: Int, spans: [Span]) -> (Int, Int) {
  cut = spans.first_where(span => span.left < seam < span.right) else return (seam, seam)
  (cut.left, cut.right)
}

fn choice_for(seam: Int, spans: [Span], width: Length) -> Choice {
  proved require are_in_order(spans, width.units) and seam >= 0

  (left, right) = edges_around(seam, spans)
  if prefers_left(seam, left, right, width) {
    Choice { preferred: left, other: right }
  } else {
    Choice { preferred: right, other: left }
  }
}

fn prefers_left(seam: Int, left: Int, right: Int, width: Length) -> Bool {
  proved require 0 <= left <= seam <= right

  to_left = seam - left
  to_right = right - seam

  // From a stripe's center, the right edge is nearer the piece's middle only in the left half.
  to_left < to_right or (to_left == to_right and seam >= width.units - seam)
}
