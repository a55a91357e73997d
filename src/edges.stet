// Finds the stripe that a seam would cut, and which of its edges the seam prefers. A position is in
// hundredths of a centimeter from the left of the piece.

import ./piece { Piece }
import ./sections { Section }
import ./units { Length }

// A stripe, together with its neighbors of the same color.
pub data Span { left: Int, right: Int }

// Where a seam may go. If it cuts no stripe, both are where it already is.
pub data Choice { preferred: Int, other: Int }

// A stripe of the ground's color is left out, since it counts as ground.
pub fn stripe_spans(sections: [Section], piece: Piece) -> List<Span> {
  var spans = List<Span>(), left = 0
  for at, section in sections {
    right = left + section.width.units
    if section.color.value != piece.ground_color {
      if at > 0 and sections[at - 1].color == section.color {
        spans[spans.size - 1].right = right
      } else {
        spans.push(Span { left, right })
      }
    }

    left = right
  }

  spans
}

pub fn choice_for(seam: Int, spans: [Span], width: Length) -> Choice {
  cut = spans.first_where(span => span.left < seam < span.right)
    else return Choice { preferred: seam, other: seam }
  if prefers_left(seam, cut, width) {
    Choice { preferred: cut.left, other: cut.right }
  } else {
    Choice { preferred: cut.right, other: cut.left }
  }
}

fn prefers_left(seam: Int, cut: Span, width: Length) -> Bool {
  to_left = seam - cut.left
  to_right = cut.right - seam

  // From a stripe's center, the right edge is nearer the piece's middle only in the left half.
  to_left < to_right or (to_left == to_right and seam >= width.units - seam)
}
