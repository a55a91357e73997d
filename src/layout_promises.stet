// What must hold of a piece with a layout, from what a member enters to her quote.

part of quote

import ./piece { Layout }
import ./sections
import ./spacing { Spacing, is_within_a_thread }

// She winds every thread that's priced, and none that no yarn is bought for.
pub proof fn the_plan_is_the_priced_warp(
  piece: Piece,
  weaver: Weaver,
  collective: Collective,
  color: Str,
) {
  claim if Quote.new(piece, weaver, collective) returns quote and quote.plan is some(winding) {
    winding.panels.sum(panel => plan.threads_in(panel.runs)) == quote.threads.total
      and winding.panels.sum(panel => plan.threads_of(color, panel.runs))
        == quote.threads.by_color.sum(each => if each.color == color { each.threads } else { 0 })
  }

  if piece.layout is some(layout)
      and Quote.new(piece, weaver, collective) returns quote
      and quote.plan is some(winding) {
    plan.every_color_is_counted(
      color,
      winding,
      quote.threads,
      sections.sections_of(layout, piece),
      piece,
      plan.widths_in(winding),
    )
  }
}

pub proof fn every_planned_panel_fits_her_loom(
  piece: Piece,
  weaver: Weaver,
  collective: Collective,
) {
  claim if Quote.new(piece, weaver, collective) returns quote and quote.plan is some(winding) {
    winding.panels.size == quote.panels.count
      and winding.panels.sum(panel => panel.width.units) == piece.width_cm.units
      and every panel in winding.panels { panel.width <= weaver.max_panel_width_cm }
  }

  if Quote.new(piece, weaver, collective) returns quote and quote.plan is some(winding) {
    prove every width in plan.widths_in(winding) { width <= weaver.max_panel_width_cm }
    prove every at, panel in winding.panels { panel.width == plan.widths_in(winding)[at] }
  }
}

// Each stripe has threads of its own, which begin where those of the section before it end.
pub proof fn every_stripe_is_wound_in_order(
  piece: Piece,
  weaver: Weaver,
  collective: Collective,
  layout: Layout,
  at: Int,
) {
  spec across = sections.sections_of(layout, piece)
  spec is_stripe = at < sections.left_stripes(layout).size
    or at >= across.size - sections.right_stripes(layout).size

  claim if piece.layout == layout
      and 0 <= at < across.size
      and Quote.new(piece, weaver, collective) returns quote {
    spacing = Spacing { width: piece.width_cm, threads: quote.threads.total }
    from = plan.start_of(at, across, spacing)
    to = plan.start_of(at + 1, across, spacing)
    to - from >= (if is_stripe { 1 } else { 0 })
      and is_within_a_thread(to - from, across[at].width.units, spacing)
      and quote.plan is some(winding)
      and every thread in from..to {
        plan.colors_across(winding.panels)[thread] == across[at].color
      }
  }

  if piece.layout == layout
      and 0 <= at < across.size
      and Quote.new(piece, weaver, collective) returns quote {
    plan.a_section_gets_its_part(at, across, piece, quote.threads.total)
    prove if is_stripe { holds_a_thread(across[at].width.units, piece) }
  }
}

pub proof fn a_mirrored_warp_reads_the_same(piece: Piece, weaver: Weaver, collective: Collective) {
  claim if piece.layout is some(layout)
      and layout.mirrored
      and Quote.new(piece, weaver, collective) returns quote {
    quote.plan is some(winding)
      and plan.colors_across(winding.panels) == plan.colors_across(winding.panels).reversed()
  }

  if piece.layout is some(layout)
      and layout.mirrored
      and Quote.new(piece, weaver, collective) returns quote
      and quote.plan is some(winding) {
    // The sections are symmetric, and so are the threads' centers.
    sections.mirrored_sections_read_the_same(layout, piece)
    colors = plan.colors_across(winding.panels)
    spacing = Spacing { width: piece.width_cm, threads: quote.threads.total }
    prove every thread in 0..colors.size { colors[thread] == colors[colors.size - 1 - thread] } by {
      plan.threads_are_mirrored(thread, colors, sections.sections_of(layout, piece), spacing)
    }
  }
}
