// What must hold of a layout's seams, from what a member enters to her quote.

part of quote

import ./piece { panels_allowed }
import ./units { Length }
import ./whole_stripes/lemmas
import ./whole_stripes/rules { cuts_a_stripe, is_weavable }
import ./whole_stripes/seam_positions { seam_after }

pub proof fn no_seam_cuts_a_stripe(piece: Piece, weaver: Weaver, collective: Collective, at: Int) {
  claim if piece.layout is some(layout)
      and layout.whole_stripes
      and Quote.new(piece, weaver, collective) returns quote
      and 0 < at < quote.panels.count {
    quote.plan is some(winding)
      and not cuts_a_stripe(
        seam_after(at, plan.widths_in(winding)),
        sections.sections_of(layout, piece),
        piece,
      )
  }

  if piece.layout is some(layout)
      and Quote.new(piece, weaver, collective) returns quote
      and quote.plan is some(winding)
      and 0 < at < quote.panels.count {
    lemmas.a_hidden_ground_only_adds_cuts(seam_after(at, plan.widths_in(winding)), layout, piece)
  }
}

// The harm as she'd see it in the cloth, whatever counts as a stripe in what she entered.
pub proof fn only_ground_meets_itself_at_a_seam(
  piece: Piece,
  weaver: Weaver,
  collective: Collective,
  at: Int,
) {
  claim if piece.layout is some(layout)
      and layout.whole_stripes
      and Quote.new(piece, weaver, collective) returns quote
      and quote.plan is some(winding)
      and 0 < at < winding.panels.size {
    colors = plan.colors_across(winding.panels)
    next = winding.panels[..at].sum(panel => plan.threads_in(panel.runs))
    if 0 < next < colors.size and colors[next - 1] == colors[next] {
      colors[next].value == piece.ground_color
    }
  }

  if piece.layout is some(layout)
      and layout.whole_stripes
      and Quote.new(piece, weaver, collective) returns quote
      and quote.plan is some(winding)
      and 0 < at < winding.panels.size {
    spacing = Spacing { width: piece.width_cm, threads: quote.threads.total }
    widths = plan.widths_in(winding)
    plan.panels_hold_the_threads_before_a_seam(at, winding.panels, widths, spacing)
    lemmas.a_seam_between_like_threads_cuts(
      seam_after(at, widths),
      plan.colors_across(winding.panels),
      layout,
      piece,
      spacing,
    )
  }
}

// The widths are any way at all to weave the piece, and needn't be one that the code would try.
pub proof fn a_piece_that_fits_gets_the_fewest_panels(
  piece: Piece,
  weaver: Weaver,
  collective: Collective,
  layout: Layout,
  widths: List<Length>,
) {
  require piece.layout == layout, layout.whole_stripes, widths.size <= panels_allowed()
  require is_weavable(
    widths,
    sections.woven_sections(layout, piece),
    piece,
    weaver.max_panel_width_cm,
  )

  claim not (Quote.new(piece, weaver, collective) fails :stripe_wider_than_limit(_)
    | :too_many_panels)
  claim if Quote.new(piece, weaver, collective) returns quote { quote.panels.count <= widths.size }
}

// Compares the quotes for one layout, with and without `whole_stripes`.
pub proof fn moving_seams_never_changes_the_cloth(
  piece: Piece,
  weaver: Weaver,
  collective: Collective,
  layout: Layout,
) {
  require piece.layout == layout

  spec unmoved = Layout { ..layout, whole_stripes: false }
  spec without = Piece { ..piece, layout: unmoved }

  claim if Quote.new(piece, weaver, collective) returns moved
      and Quote.new(without, weaver, collective) returns even {
    moved.plan is some(after)
      and even.plan is some(before)
      and plan.colors_across(after.panels) == plan.colors_across(before.panels)
  }

  claim if Quote.new(piece, weaver, collective) returns moved
      and Quote.new(without, weaver, collective) returns even {
    moved.threads == even.threads and moved.yarn == even.yarn
  }

  if Quote.new(piece, weaver, collective) returns moved
      and Quote.new(without, weaver, collective) returns even
      and moved.plan is some(after)
      and even.plan is some(before) {
    // Both layouts have the same sections.
    across = sections.sections_of(layout, piece)
    prove sections.sections_of(unmoved, without) == across

    // Each thread has the color of the section that holds its center, wherever the seams are.
    plan.the_sections_decide_the_colors(
      plan.colors_across(after.panels),
      plan.colors_across(before.panels),
      across,
      Spacing { width: piece.width_cm, threads: moved.threads.total },
    )
  }
}

pub proof fn the_table_and_the_plan_show_the_same_panels(
  piece: Piece,
  weaver: Weaver,
  collective: Collective,
  width: Length,
) {
  claim if Quote.new(piece, weaver, collective) returns quote and quote.plan is some(winding) {
    quote.panels.groups.sum(group => if group.width == width { group.count } else { 0 })
      == winding.panels.count(panel => panel.width == width)
  }

  if Quote.new(piece, weaver, collective) returns quote and quote.plan is some(winding) {
    plan.each_panel_has_one_width(width, winding.panels)
  }
}
