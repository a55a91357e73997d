// What it means for a plan to be right, and what follows from that. Only proofs use this.

part of plan

pub spec fn threads_in(runs: [Run]) -> Int { runs.sum(run => run.threads) }

pub spec fn threads_of(color: Str, runs: [Run]) -> Int {
  runs.sum(run => if run.color.value == color { run.threads } else { 0 })
}

// The color of each thread, from left to right.
pub spec fn colors_of(runs: [Run]) -> [SharedColor] {
  claim result.size == threads_in(runs)
  claim every color: Text {
    result.count(each => each.value == color) == threads_of(color, runs)
  }

  last = runs.last() else return []
  colors_of(runs[..runs.size - 1]) + solid(last.color, last.threads)
}

spec fn solid(color: SharedColor, threads: Int) -> [SharedColor] {
  claim result.size == max(threads, 0)
  claim every i in 0..result.size { result[i] == color }
  claim every other: Text {
    result.count(each => each.value == other) == if color.value == other { result.size } else { 0 }
  }

  if threads <= 0 { [] } else { solid(color, threads - 1) + [color] }
}

// The color of each thread, from left to right, once the panels are joined.
pub spec fn colors_across(panels: [PanelPlan]) -> [SharedColor] {
  claim result.size == panels.sum(panel => threads_in(panel.runs))
  claim every color: Text {
    result.count(each => each.value == color) == panels.sum(panel => threads_of(color, panel.runs))
  }

  last = panels.last() else return []
  colors_across(panels[..panels.size - 1]) + colors_of(last.runs)
}

// The number of a section's first thread, which is also where the one before it ends.
pub spec fn start_of(at: Int, sections: [Section], spacing: Spacing) -> Int {
  require 0 <= at <= sections.size

  centers_before(width_across(sections[..at]), spacing)
}

// Whether each thread has the color of the section that holds its center.
pub spec fn follows_the_sections(
  colors: [SharedColor],
  sections: [Section],
  spacing: Spacing,
) -> Bool {
  every at, section in sections {
    every thread in start_of(at, sections, spacing)..start_of(at + 1, sections, spacing) {
      0 <= thread < colors.size and colors[thread] == section.color
    }
  }
}

spec fn changes_color_each_time(runs: [Run]) -> Bool {
  every i in 1..runs.size { runs[i - 1].color != runs[i].color }
}

pub spec fn widths_in(plan: Plan) -> [Length] { plan.panels.map(panel => panel.width) }

pub proof fn each_panel_has_one_width(width: Length, panels: [PanelPlan]) {
  claim panels.map(panel => panel.width).count(each => each == width)
    == panels.count(panel => panel.width == width)

  if panels.size > 0 { each_panel_has_one_width(width, panels[..panels.size - 1]) }
}

// Whether each panel has its width, and runs for just as many threads as have their centers in it.
spec fn follows_the_seams(panels: [PanelPlan], widths: [Length], spacing: Spacing) -> Bool {
  panels.size == widths.size and every at, panel in panels {
    panel.width == widths[at] and is_cut_from(joined_width(widths[..at]), panel, spacing)
  }
}

spec fn is_cut_from(seam: Int, panel: PanelPlan, spacing: Spacing) -> Bool {
  panel.threads == centers_before(seam + panel.width.units, spacing) - centers_before(seam, spacing)
    and is_within_a_thread(panel.threads, panel.width.units, spacing)
    and threads_in(panel.runs) == panel.threads
    and changes_color_each_time(panel.runs)
}

pub proof fn panels_hold_the_threads_before_a_seam(
  count: Int,
  panels: [PanelPlan],
  widths: [Length],
  spacing: Spacing,
) {
  require follows_the_seams(panels, widths, spacing), 0 <= count <= panels.size

  claim panels[..count].sum(panel => threads_in(panel.runs))
    == centers_before(joined_width(widths[..count]), spacing)

  if count > 0 {
    panels_hold_the_threads_before_a_seam(count - 1, panels, widths, spacing)
  }
}

// Whether the sections' colors, and no others, are listed once each.
spec fn lists_the_colors(listed: [ColorCount], sections: [Section]) -> Bool {
  (every section in sections {
    any each in listed { each.color == section.color.value }
  })
    and (every each in listed {
      any section in sections { each.color == section.color.value }
    })
    and every i, each in listed {
      every j in 0..i { listed[j].color != each.color }
    }
}

// Whether the plan winds just the threads that are counted.
spec fn winds_the_threads(plan: Plan, threads: Threads) -> Bool {
  colors_across(plan.panels).size == threads.total and every each in threads.by_color {
    plan.panels.sum(panel => threads_of(each.color, panel.runs)) == each.threads
  }
}

pub spec fn is_drawn_from(
  plan: Plan,
  threads: Threads,
  sections: [Section],
  piece: Piece,
  widths: [Length],
) -> Bool {
  spacing = Spacing { width: piece.width_cm, threads: threads.total }
  threads.total == thread_total(piece)
    and threads.by_color.sum(each => each.threads) == threads.total
    and lists_the_colors(threads.by_color, sections)
    and winds_the_threads(plan, threads)
    and plan.thread_length.units == length_of_a_thread(piece)
    and width_across(sections) == piece.width_cm.units
    and joined_width(widths) == piece.width_cm.units
    and widths.size <= panels_allowed()
    and follows_the_sections(colors_across(plan.panels), sections, spacing)
    and follows_the_seams(plan.panels, widths, spacing)
}

// A section gets its part of the threads, and at least one if it's as wide as one.
pub proof fn a_section_gets_its_part(at: Int, sections: [Section], piece: Piece, total: Count) {
  require 0 <= at < sections.size
  require total == thread_total(piece)

  spec spacing = Spacing { width: piece.width_cm, threads: total }
  spec threads = start_of(at + 1, sections, spacing) - start_of(at, sections, spacing)

  claim is_within_a_thread(threads, sections[at].width.units, spacing)
  claim threads >= if holds_a_thread(sections[at].width.units, piece) { 1 } else { 0 }

  width = sections[at].width.units
  if holds_a_thread(sections[at].width.units, piece) {
    prove total * 10_000 >= piece.width_cm.units * piece.warp_threads_per_cm.units
    prove width * total >= piece.width_cm.units
  }
}

pub proof fn every_section_can_be_warped(
  color: Str,
  plan: Plan,
  threads: Threads,
  sections: [Section],
  piece: Piece,
  widths: [Length],
) {
  require is_drawn_from(plan, threads, sections, piece, widths)

  claim if any section in sections {
    section.color.value == color and holds_a_thread(section.width.units, piece)
  } {
    any each in threads.by_color { each.color == color and each.threads >= 1 }
  }

  if sections.find_where(
    section => section.color.value == color and holds_a_thread(section.width.units, piece)
  ) is some(at) {
    a_section_gets_its_part(at, sections, piece, threads.total)
    first = start_of(at, sections, Spacing { width: piece.width_cm, threads: threads.total })
    prove colors_across(plan.panels)[first].value == color
    prove colors_across(plan.panels).count(each => each.value == color) >= 1
  }
}

// Which section holds a thread's center.
pub spec fn holder_of(thread: Int, count: Int, sections: [Section], spacing: Spacing) -> Int {
  require 0 <= count <= sections.size
  require start_of(0, sections, spacing) <= thread < start_of(count, sections, spacing)

  claim 0 <= result < count
    and start_of(result, sections, spacing) <= thread < start_of(result + 1, sections, spacing)

  if start_of(count - 1, sections, spacing) <= thread { return count - 1 }
  holder_of(thread, count - 1, sections, spacing)
}

pub proof fn the_sections_decide_the_colors(
  colors: [SharedColor],
  others: [SharedColor],
  sections: [Section],
  spacing: Spacing,
) {
  require width_across(sections) == spacing.width.units
  require follows_the_sections(colors, sections, spacing), colors.size == spacing.threads
  require follows_the_sections(others, sections, spacing), others.size == spacing.threads

  claim colors == others

  all_centers_are_inside(spacing)
  prove every thread in 0..colors.size { colors[thread] == others[thread] } by {
    prove colors[thread] == sections[holder_of(thread, sections.size, sections, spacing)].color
  }
}

pub proof fn every_color_is_counted(
  color: Str,
  plan: Plan,
  threads: Threads,
  sections: [Section],
  piece: Piece,
  widths: [Length],
) {
  require is_drawn_from(plan, threads, sections, piece, widths)

  claim plan.panels.sum(panel => threads_of(color, panel.runs))
    == threads.by_color.sum(each => if each.color == color { each.threads } else { 0 })

  if threads.by_color.find_where(each => each.color == color) is some(at) {
    // A color is listed only once, so the other entries add nothing.
    sum_without(threads.by_color, at, each => if each.color == color { each.threads } else { 0 })
  } else {
    colors = colors_across(plan.panels)
    spacing = Spacing { width: piece.width_cm, threads: threads.total }
    all_centers_are_inside(spacing)
    prove every thread in 0..colors.size { colors[thread].value != color } by {
      prove colors[thread] == sections[holder_of(thread, sections.size, sections, spacing)].color
    }

    prove colors.count(each => each.value == color) == 0
  }
}

proof fn edges_are_mirrored(at: Int, sections: [Section]) {
  require 0 <= at <= sections.size, sections == sections.reversed()

  claim width_across(sections[..at]) + width_across(sections[..sections.size - at])
    == width_across(sections)

  if at > 0 { edges_are_mirrored(at - 1, sections) }
}

pub proof fn threads_are_mirrored(
  thread: Int,
  colors: [SharedColor],
  sections: [Section],
  spacing: Spacing,
) {
  require sections == sections.reversed(), width_across(sections) == spacing.width.units
  require follows_the_sections(colors, sections, spacing), colors.size == spacing.threads
  require 0 <= thread < colors.size

  claim colors[thread] == colors[colors.size - 1 - thread]

  if 2 * thread + 1 != colors.size {
    at = holder_of(thread, sections.size, sections, spacing)
    edges_are_mirrored(at, sections)      // the left edge of the thread's section
    edges_are_mirrored(at + 1, sections)  // and its right edge
    centers_are_mirrored(thread, width_across(sections[..at]), spacing)
    centers_are_mirrored(thread, width_across(sections[..at + 1]), spacing)

    opposite = sections.size - 1 - at
    prove start_of(opposite, sections, spacing)
      <= colors.size - 1 - thread
      < start_of(opposite + 1, sections, spacing)
  }
}

// How many threads differ in color from the one before.
pub spec fn changes_along(colors: [SharedColor]) -> Int {
  if colors.size <= 1 { return 0 }

  last = colors.size - 1
  changes_along(colors[..last]) + if colors[last] == colors[last - 1] { 0 } else { 1 }
}

proof fn a_run_adds_one_change(colors: [SharedColor], color: SharedColor, threads: Int) {
  require threads >= 1

  claim changes_along(colors + solid(color, threads))
    == changes_along(colors) + if colors.last() is some(last) and last != color { 1 } else { 0 }

  if threads > 1 { a_run_adds_one_change(colors, color, threads - 1) }
}

pub proof fn each_later_run_is_a_change(runs: [Run]) {
  require changes_color_each_time(runs)

  claim changes_along(colors_of(runs)) == max(runs.size - 1, 0)

  if runs.last() is some(last) {
    earlier = runs[..runs.size - 1]
    each_later_run_is_a_change(earlier)
    a_run_adds_one_change(colors_of(earlier), last.color, last.threads)
  }
}
