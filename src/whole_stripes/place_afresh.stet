// The second way to keep stripes whole: the even panels are set aside, and the seams are placed for
// the fewest panels that fit the weaver's loom and cut no stripe.

import ../piece { Piece, max_layout_panels, panels_allowed }
import ../problem { Problem }
import ../sections { Section, width_across }
import ../units { Length }
import ./rules { is_weavable, lacks_room, outruns_a_panel, takes_at_least }
import ./seam_positions { seam_after, seams_of, widths_between }
import ./stripe_spans { Span, are_in_order, edges_around, is_inside, stripe_spans }

// Returns the panels' widths, from left to right.
pub fn place_afresh(sections: [Section], piece: Piece, limit: Length) -> List<Length> {
  proved require width_across(sections) == piece.width_cm.units

  claim if succeeds {
    is_weavable(result, sections, piece, limit) and result.size <= panels_allowed()
  }

  claim if succeeds { takes_at_least(result.size, sections, piece, limit) }
  claim if fails Problem(problem) { lacks_room(sections, piece, limit, problem) }

  spans = stripe_spans(sections, piece)
  if spans.first_where(span => span.right - span.left > limit.units) is some(wide) {
    prove every widths: List<Length> { not is_weavable(widths, sections, piece, limit) } by {
      no_seam_passes_a_wide_stripe(widths.size, widths, wide.left, sections, piece, limit)
    }

    fail Problem.stripe_wider_than_limit(wide.color.value)
  }

  prove every widths: List<Length> {
    if is_weavable(widths, sections, piece, limit) {
      is_a_division(seams_of(widths), spans, piece.width_cm, limit)
    }
  }

  widths_between(place_seams(spans, piece.width_cm, limit))
}

proof fn no_seam_passes_a_wide_stripe(
  count: Int,
  widths: [Length],
  left: Int,
  sections: [Section],
  piece: Piece,
  limit: Length,
) {
  require 0 <= count <= widths.size, left >= 0, outruns_a_panel(left, sections, piece, limit)

  claim if is_weavable(widths, sections, piece, limit) { seam_after(count, widths) <= left }

  if count > 0 {
    no_seam_passes_a_wide_stripe(count - 1, widths, left, sections, piece, limit)
  }
}

// Whether the seams divide the whole width into panels that fit, and cut no stripe.
spec fn is_a_division(seams: [Int], spans: [Span], width: Length, limit: Length) -> Bool {
  seams.size >= 1
    and seams[0] == 0
    and seams[seams.size - 1] == width.units
    and (every seam in seams { seam >= 0 and not is_inside(seam, spans) })
    and every at in 1..seams.size { 0 < seams[at] - seams[at - 1] <= limit.units }
}

// From left to right, each panel aims at an even share of the width that's left.
fn place_seams(spans: [Span], width: Length, limit: Length) -> List<Int> {
  proved require are_in_order(spans, width.units)

  claim succeeds or fails :too_many_panels
  claim if succeeds {
    is_a_division(result, spans, width, limit) and result.size - 1 <= panels_allowed()
  }

  claim every other: List<Int> {
    if is_a_division(other, spans, width, limit) {
      if succeeds { result.size <= other.size } else { other.size - 1 > panels_allowed() }
    }
  }

  starts = leftmost_starts(spans, width, limit)
  prove every other: List<Int> {
    if is_a_division(other, spans, width, limit) and other.size <= starts.size {
      starts[other.size - 1] == 0
    }
  } by {
    no_panels_reach_further(other.size - 1, other, starts, spans, width, limit)
  }

  panel_count = starts.size - 1
  if starts[panel_count] > 0 { fail Problem.too_many_panels }

  var seams: List<Int> = [0]
  for done in 0..panel_count {
    invariant every seam in seams { 0 <= seam <= width.units and not is_inside(seam, spans) }
    invariant every at in 1..seams.size { 0 < seams[at] - seams[at - 1] <= limit.units }

    // The panels that remain can finish the piece, and fewer couldn't.
    invariant starts[panel_count - done] <= seams[done]
    invariant done == panel_count or seams[done] < starts[panel_count - done - 1]

    from = seams[done]
    remaining = panel_count - done
    aim = from + (width.units - from).ceil_div(remaining)

    // Any further left than this, and the panels after this one couldn't reach the right edge.
    leftmost = starts[remaining - 1]
    next = if aim < leftmost { leftmost } else { nearest_seam(aim, from, spans, width, limit) }
    seams.push(next)
  }

  seams
}

// The place nearest the aim that cuts no stripe, for a panel that begins at `from`. A tie goes
// left.
fn nearest_seam(aim: Int, from: Int, spans: [Span], width: Length, limit: Length) -> Int {
  proved require are_in_order(spans, width.units)
  proved require 0 <= from <= aim <= width.units and aim - from <= limit.units

  claim result <= width.units and result - from <= limit.units and not is_inside(result, spans)
  claim every passed in result + 1..=aim { is_inside(passed, spans) }

  (left, right) = edges_around(aim, spans)
  if right - aim < aim - left and right - from <= limit.units { right } else { left }
}

spec fn are_leftmost_starts(starts: [Int], spans: [Span], width: Length, limit: Length) -> Bool {
  starts.size >= 1
    and starts[0] == width.units
    and (every count, start in starts {
      0 <= start <= width.units
        and width.units - start <= count * limit.units
        and not is_inside(start, spans)
    })
    and every count in 1..starts.size {
      is_the_widest_panel(starts[count], starts[count - 1], spans, limit)
    }
}

spec fn is_the_widest_panel(start: Int, end: Int, spans: [Span], limit: Length) -> Bool {
  end > 0
    and end - start <= limit.units
    and every passed in max(end - limit.units, 0)..start { is_inside(passed, spans) }
}

// For each count of panels from 0 up, the leftmost seam from which they can reach the right edge.
// It stops at the count that covers the piece, or else at the most that a layout may have.
fn leftmost_starts(spans: [Span], width: Length, limit: Length) -> List<Int> {
  proved require are_in_order(spans, width.units)

  claim are_leftmost_starts(result, spans, width, limit) and result.size - 1 <= panels_allowed()
  claim result[result.size - 1] == 0 or result.size - 1 == panels_allowed()

  var start = width.units
  var starts: List<Int> = [start]
  while start > 0 and starts.size <= max_layout_panels {
    invariant are_leftmost_starts(starts, spans, width, limit) and start == starts[starts.size - 1]

    start = edges_around(max(start - limit.units, 0), spans).1
    starts.push(start)
  }

  starts
}

proof fn no_panels_reach_further(
  count: Int,
  seams: [Int],
  starts: [Int],
  spans: [Span],
  width: Length,
  limit: Length,
) {
  require is_a_division(seams, spans, width, limit),
    are_leftmost_starts(starts, spans, width, limit)
  require 0 <= count < min(seams.size, starts.size)

  claim starts[count] <= seams[seams.size - 1 - count]

  if count > 0 {
    no_panels_reach_further(count - 1, seams, starts, spans, width, limit)
  }
}
