// What it means to keep a layout's stripes whole, wherever the seams go. Only proofs use this.

import ../panels { joined_width }
import ../piece { Piece, panels_allowed }
import ../problem { Problem }
import ../sections { Section, width_across }
import ../units { Length }
import ./seam_positions { seam_after }

// Whether a seam there is inside a stripe, or between two of one color, that isn't the ground's.
pub spec fn cuts_a_stripe(seam: Int, sections: [Section], piece: Piece) -> Bool {
  any at in 0..sections.size { cuts_section(seam, at, sections, piece) }
}

pub spec fn cuts_section(seam: Int, at: Int, sections: [Section], piece: Piece) -> Bool {
  require 0 <= at < sections.size

  left = width_across(sections[..at])
  color = sections[at].color
  color.value != piece.ground_color
    and (left < seam < left + sections[at].width.units
      or (seam == left and at > 0 and sections[at - 1].color == color))
}

// Whether she could weave the piece in these panels, with every stripe whole.
pub spec fn is_weavable(
  widths: [Length],
  sections: [Section],
  piece: Piece,
  limit: Length,
) -> Bool {
  joined_width(widths) == piece.width_cm.units
    and (every width in widths { width <= limit })
    and every at in 0..=widths.size { not cuts_a_stripe(seam_after(at, widths), sections, piece) }
}

// Whether there's no way to do that in fewer panels.
pub spec fn takes_at_least(count: Int, sections: [Section], piece: Piece, limit: Length) -> Bool {
  every widths: List<Length> {
    if is_weavable(widths, sections, piece, limit) { widths.size >= count }
  }
}

// Whether a panel that began at `left` would end inside a stripe, however wide she wove it.
pub spec fn outruns_a_panel(left: Int, sections: [Section], piece: Piece, limit: Length) -> Bool {
  every seam in left + 1..=left + limit.units { cuts_a_stripe(seam, sections, piece) }
}

// Whether there really is no room for whole stripes, for the reason that the problem gives.
pub spec fn lacks_room(sections: [Section], piece: Piece, limit: Length, problem: Problem) -> Bool {
  takes_at_least(panels_allowed() + 1, sections, piece, limit) and match problem {
    :too_many_panels => true
    :stripe_wider_than_limit(color) => any at in 0..sections.size {
      sections[at].color.value == color
        and outruns_a_panel(width_across(sections[..at]), sections, piece, limit)
    }
    else => false
  }
}
