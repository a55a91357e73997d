// Works out all that depends on how a piece gives its stripes: its panels, its threads, any plan,
// and how often she changes color.

import ./exact
import ./panels { Panels, divide, even_widths, is_a_tally, tally }
import ./piece { Layout, Piece, panels_allowed }
import ./plan { Plan, changes_between_runs, draw, is_drawn_from, widths_in }
import ./problem { Problem }
import ./sections { as_woven, layout_fits, sections_of, spread, woven_sections }
import ./threads { Threads }
import ./units { Length }
import ./whole_stripes
import ./whole_stripes/rules { lacks_room }

pub data Warp {
  panels: Panels,
  threads: Threads,
  plan: Plan?,  // for a piece with a layout
  color_changes: Int,
}

// `stripes` have no order, so each is taken to lie in the ground, with a change at both its edges.
pub spec fn changes_at_stripes(piece: Piece) -> Int {
  piece.stripes.sum(stripe => if stripe.color == piece.ground_color { 0 } else { 2 * stripe.count })
}

pub spec fn changes_to_wind(piece: Piece, plan: Plan?) -> Int {
  if plan is some(drawn) { changes_between_runs(drawn) } else { changes_at_stripes(piece) }
}

// Whether the piece has a layout, and that really has this problem.
pub spec fn layout_has_problem(piece: Piece, limit: Length, problem: Problem) -> Bool {
  layout = piece.layout else return false
  sections.has_problem(layout, piece, problem)
    or if layout.whole_stripes {
      lacks_room(woven_sections(layout, piece), piece, limit, problem)
    } else {
      problem is :too_many_panels and piece.width_cm.units > panels_allowed() * limit.units
    }
}

// Whether these are the even panels, unless the layout asks for whole stripes.
spec fn has_its_seams(widths: [Length], layout: Layout, piece: Piece, limit: Length) -> Bool {
  if layout.whole_stripes {
    whole_stripes.are_the_right_panels(widths, woven_sections(layout, piece), piece, limit)
  } else {
    even_widths(piece.width_cm, limit) is some(even) and widths == even
  }
}

// Whether a piece with a layout has the plan that it asks for, and any other piece has none.
pub spec fn is_planned(
  piece: Piece,
  limit: Length,
  panels: Panels,
  counted: Threads,
  plan: Plan?,
) -> Bool {
  layout = piece.layout else return plan is none
  drawn = plan else return false
  widths = widths_in(drawn)
  layout_fits(layout, piece)
    and has_its_seams(widths, layout, piece, limit)
    and is_a_tally(panels, widths)
    and is_drawn_from(drawn, counted, sections_of(layout, piece), piece, widths)
}

pub fn work_out_warp(piece: Piece, limit: Length) -> Warp {
  claim if succeeds { result.color_changes == changes_to_wind(piece, result.plan) }

  layout = piece.layout else return from_stripes(piece, limit)
  from_layout(layout, piece, limit)
}

fn from_stripes(piece: Piece, limit: Length) -> Warp {
  Warp {
    panels: divide(piece.width_cm, limit),
    threads: threads.count(piece),
    plan: none,
    color_changes: count_stripe_changes(piece),
  }
}

fn count_stripe_changes(piece: Piece) -> Int {
  claim if succeeds { result == changes_at_stripes(piece) }

  var changes = 0
  for stripe in piece.stripes {
    if stripe.color != piece.ground_color {
      changes = exact.add(changes, exact.multiply(2, stripe.count))
    }
  }

  changes
}

fn from_layout(layout: Layout, piece: Piece, limit: Length) -> Warp {
  entered = spread(layout, piece)

  // Seams go by the cloth as it's woven. There a middle ground with no thread doesn't part the
  // stripes beside it, so a seam in it would run down the middle of what looks like one stripe.
  widths = if layout.whole_stripes {
    whole_stripes.panel_widths(as_woven(entered, layout, piece), piece, limit)
  } else {
    even_widths(piece.width_cm, limit) else fail Problem.too_many_panels
  }

  // The plan goes by what she entered. Its runs are the same either way, but this way that ground
  // is still listed and still needs a price, as it does without `whole_stripes`.
  (counted, plan) = draw(entered, piece, widths)
  color_changes = plan.color_changes()
  Warp { panels: tally(widths), threads: counted, plan, color_changes }
}
