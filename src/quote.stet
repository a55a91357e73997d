// Puts the parts together. `Quote.new` prices a piece, and the quote's `prices` split each sale.

part layout_promises, pay_promises, seam_promises

import ./collective { Collective }
import ./labor { Labor }
import ./panels { Panels }
import ./piece { Piece, bands_fit, thread_total }
import ./plan { Plan }
import ./prices { Prices }
import ./problem { Problem }
import ./threads { Threads }
import ./units { Minutes }
import ./warp { changes_to_wind, is_planned, layout_has_problem, work_out_warp }
import ./weaver { Weaver }
import ./yarn { Yarn }

pub type Quote {
  pub readonly panels: Panels,
  pub readonly threads: Threads,
  pub readonly plan: Plan?,  // for a piece with a layout
  pub readonly yarn: Yarn,
  pub readonly labor: Labor,
  pub readonly minutes: Minutes,  // all of the labor
  pub readonly prices: Prices,
}

spec fn lacks_a_change_speed(piece: Piece, weaver: Weaver) -> Bool {
  weaver.color_changes_per_hour is none
    and work_out_warp(piece, weaver.max_panel_width_cm) returns warp
    and changes_to_wind(piece, warp.plan) > 0
}

pub fn Quote.new(piece: Piece, weaver: Weaver, collective: Collective) -> Quote fails Problem {
  claim never panics

  // A refusal gives a true reason. That :too_large is kept for huge numbers is only tested.
  claim if fails Problem(problem) {
    problem is :too_large
      or threads.has_problem(piece, problem)
      or yarn.has_problem(piece, collective, problem)
      or labor.has_problem(piece, weaver, problem)
      or layout_has_problem(piece, weaver.max_panel_width_cm, problem)
      or (problem is :no_color_change_speed and lacks_a_change_speed(piece, weaver))
  }

  claim if succeeds { threads.stripes_fit(piece) and bands_fit(piece) }
  claim if succeeds {
    every group in result.panels.groups { group.width <= weaver.max_panel_width_cm }
  }

  claim if succeeds {
    result.panels.groups.sum(group => group.count * group.width.units) == piece.width_cm.units
      and result.panels.groups.sum(group => group.count) == result.panels.count
  }

  // Whole stripes may take more panels than the width does. `is_planned` says that they're the
  // fewest.
  claim if succeeds and piece.layout?.whole_stripes != true {
    (result.panels.count - 1) * weaver.max_panel_width_cm.units < piece.width_cm.units
  }

  claim if succeeds {
    result.threads.by_color.sum(each => each.threads) == result.threads.total
      and result.threads.total == thread_total(piece)
      and (piece.layout is not none or threads.follows_the_stripes(result.threads, piece))
  }

  claim if succeeds {
    is_planned(piece, weaver.max_panel_width_cm, result.panels, result.threads, result.plan)
  }

  claim if succeeds {
    labor.covers_the_work(
      result.labor,
      piece,
      weaver,
      result.panels.count,
      result.threads.total,
      changes_to_wind(piece, result.plan),
    ) and result.minutes == labor.minutes_in(result.labor)
  }

  claim if succeeds {
    yarn.covers_the_yarn(result.yarn, piece, result.threads, collective)
      and result.prices.yarn == result.yarn.cost
  }

  claim if succeeds {
    prices.follows_the_terms(result.prices, result.minutes, collective)
  }

  warp = work_out_warp(piece, weaver.max_panel_width_cm)
  materials = yarn.estimate(piece, warp.threads, collective)
  work = labor.estimate(piece, weaver, warp.panels, warp.threads.total, warp.color_changes)
  minutes = work.total()
  Quote {
    panels: warp.panels,
    threads: warp.threads,
    plan: warp.plan,
    yarn: materials,
    labor: work,
    minutes,
    prices: Prices.new(materials.cost, minutes, collective),
  }
}
