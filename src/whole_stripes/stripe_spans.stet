// Finds where each stripe begins and ends, and which one a seam would cut. A position is in
// hundredths of a centimeter from the left of the piece.

import ../piece { Piece }
import ../sections { Section, SharedColor, width_across }
import ./rules { cuts_a_stripe, cuts_section }

// A stripe, together with its neighbors of the same color.
pub data Span { color: SharedColor, left: Int, right: Int }

// A stripe of the ground's color is left out, since it counts as ground.
pub fn stripe_spans(sections: [Section], piece: Piece) -> List<Span> {
  proved require width_across(sections) == piece.width_cm.units

  claim are_in_order(result, piece.width_cm.units)
  claim every span in result { begins_a_section(span, sections) }
  claim every seam: Int {
    is_inside(seam, result) == cuts_a_stripe(seam, sections, piece)
  }

  var spans = List<Span>(), left = 0
  for at, section in sections {
    invariant left == width_across(sections[..at]) and are_in_order(spans, left)
    invariant if at > 0 and sections[at - 1].color.value != piece.ground_color {
      spans.size > 0 and spans[spans.size - 1].right == left
    }

    invariant every seam: Int {
      is_inside(seam, spans) == any done in 0..at { cuts_section(seam, done, sections, piece) }
    }

    right = left + section.width.units
    if section.color.value != piece.ground_color {
      if at > 0 and sections[at - 1].color == section.color {
        spans[spans.size - 1].right = right
      } else {
        spans.push(Span { color: section.color, left, right })
      }
    }

    left = right
  }

  spans
}

spec fn begins_a_section(span: Span, sections: [Section]) -> Bool {
  any at in 0..sections.size {
    sections[at].color == span.color and width_across(sections[..at]) == span.left
  }
}

pub spec fn is_inside(seam: Int, spans: [Span]) -> Bool {
  any span in spans { span.left < seam < span.right }
}

pub spec fn are_in_order(spans: [Span], width: Int) -> Bool {
  every at, span in spans {
    0 <= span.left < span.right <= width
      and every earlier in 0..at { spans[earlier].right <= span.left }
  }
}

// The left and right edges of the stripe that a seam cuts. If it cuts none, both are the seam.
pub fn edges_around(seam: Int, spans: [Span]) -> (Int, Int) {
  cut = spans.first_where(span => span.left < seam < span.right) else return (seam, seam)
  (cut.left, cut.right)
}
