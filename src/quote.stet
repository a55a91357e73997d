// Puts the parts together. `Quote.new` prices a piece, and the quote's `prices` split each sale.

part layout_promises, pay_promises, seam_promises

import ./collective { Collective }
import ./labor { Labor }
import ./panels { Panels }
import ./piece {
  Layout, Piece, bands_fit, changes_at_stripes, holds_a_thread, panels_allowed, thread_total,
}
import ./plan { Plan }
import ./prices { Prices }
import ./problem { Problem }
import ./sections
import ./spacing { Spacing, is_within_a_thread }
import ./threads { Threads }
import ./units { Length, Minutes }
import ./weaver { Weaver }
import ./whole_stripes
import ./whole_stripes/rules { lacks_room }
import ./yarn { Yarn }

pub type Quote {
  pub readonly panels: Panels,
  pub readonly threads: Threads,
  pub readonly plan: Plan?,  // for a piece with a layout
  pub readonly yarn: Yarn,
  pub readonly labor: Labor,
  pub readonly minutes: Minutes,  // all of the labor
  pub readonly prices: Prices,
}

spec fn changes_in(piece: Piece, winding: Plan?) -> Int {
  if winding is some(drawn) { plan.changes_in(drawn) } else { changes_at_stripes(piece) }
}

spec fn lacks_a_change_speed(piece: Piece, weaver: Weaver) -> Bool {
  weaver.color_changes_per_hour is none
    and work_out_warp(piece, weaver.max_panel_width_cm) returns (_, _, winding)
    and changes_in(piece, winding) > 0
}

// Whether the piece has a layout, and that really has this problem.
spec fn layout_has_problem(piece: Piece, weaver: Weaver, problem: Problem) -> Bool {
  layout = piece.layout else return false
  limit = weaver.max_panel_width_cm
  sections.has_problem(layout, piece, problem)
    or if layout.whole_stripes {
      lacks_room(sections.woven_sections(layout, piece), piece, limit, problem)
    } else {
      problem is :too_many_panels and piece.width_cm.units > panels_allowed() * limit.units
    }
}

// Whether these are the even panels, unless the layout asks for whole stripes.
spec fn has_its_seams(widths: [Length], layout: Layout, piece: Piece, limit: Length) -> Bool {
  if layout.whole_stripes {
    whole_stripes.are_the_right_panels(widths, sections.woven_sections(layout, piece), piece, limit)
  } else {
    panels.even_widths(piece.width_cm, limit) is some(even) and widths == even
  }
}

// Whether a piece with a layout has the plan that it asks for, and any other piece has none.
spec fn is_planned(
  piece: Piece,
  limit: Length,
  division: Panels,
  warp: Threads,
  winding: Plan?,
) -> Bool {
  layout = piece.layout else return winding is none
  drawn = winding else return false
  widths = plan.widths_in(drawn)
  sections.layout_fits(layout, piece)
    and has_its_seams(widths, layout, piece, limit)
    and panels.is_a_tally(division, widths)
    and plan.is_drawn_from(drawn, warp, sections.sections_of(layout, piece), piece, widths)
}

pub fn Quote.new(piece: Piece, weaver: Weaver, collective: Collective) -> Quote fails Problem {
  claim never panics

  // A refusal gives a true reason. That :too_large is kept for huge numbers is only tested.
  claim if fails Problem(problem) {
    problem is :too_large
      or threads.has_problem(piece, problem)
      or yarn.has_problem(piece, collective, problem)
      or labor.has_problem(piece, weaver, problem)
      or layout_has_problem(piece, weaver, problem)
      or (problem is :no_color_change_speed and lacks_a_change_speed(piece, weaver))
  }

  claim if succeeds { threads.stripes_fit(piece) and bands_fit(piece) }
  claim if succeeds {
    every group in result.panels.groups { group.width <= weaver.max_panel_width_cm }
  }

  claim if succeeds {
    result.panels.groups.sum(group => group.count * group.width.units) == piece.width_cm.units
      and result.panels.groups.sum(group => group.count) == result.panels.count
  }

  // Whole stripes may take more panels than the width does. `is_planned` says that they're the
  // fewest.
  claim if succeeds and piece.layout?.whole_stripes != true {
    (result.panels.count - 1) * weaver.max_panel_width_cm.units < piece.width_cm.units
  }

  claim if succeeds {
    result.threads.by_color.sum(each => each.threads) == result.threads.total
      and result.threads.total == thread_total(piece)
      and (piece.layout is not none or threads.follows_the_stripes(result.threads, piece))
  }

  claim if succeeds {
    is_planned(piece, weaver.max_panel_width_cm, result.panels, result.threads, result.plan)
  }

  claim if succeeds {
    labor.covers_the_work(
      result.labor,
      piece,
      weaver,
      result.panels.count,
      result.threads.total,
      changes_in(piece, result.plan),
    ) and result.minutes == labor.minutes_in(result.labor)
  }

  claim if succeeds {
    yarn.covers_the_yarn(result.yarn, piece, result.threads, collective)
      and result.prices.yarn == result.yarn.cost
  }

  claim if succeeds {
    prices.follows_the_terms(result.prices, result.minutes, collective)
  }

  (division, warp, winding) = work_out_warp(piece, weaver.max_panel_width_cm)
  change_count = winding?.color_changes() else piece.stripe_changes()
  materials = yarn.estimate(piece, warp, collective)
  work = labor.estimate(piece, weaver, division, warp.total, change_count)
  minutes = work.total()
  Quote {
    panels: division,
    threads: warp,
    plan: winding,
    yarn: materials,
    labor: work,
    minutes,
    prices: Prices.new(materials.cost, minutes, collective),
  }
}

fn work_out_warp(piece: Piece, limit: Length) -> (Panels, Threads, Plan?) {
  layout =
    piece.layout else return (panels.divide(piece.width_cm, limit), threads.count(piece), none)
  across = sections.spread(layout, piece)
  widths = if layout.whole_stripes {
    whole_stripes.panel_widths(sections.as_woven(across, layout, piece), piece, limit)
  } else {
    panels.even_widths(piece.width_cm, limit) else fail Problem.too_many_panels
  }

  (warp, winding) = plan.draw(across, piece, widths)
  (panels.tally(widths), warp, winding)
}
