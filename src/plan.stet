// Works out the runs of color that she winds for each panel of a piece with a layout.

part plan_rules

import ./panels { joined_width }
import ./piece {
  Piece, count_across, holds_a_thread, length_of_a_thread, max_layout_panels, panels_allowed,
  thread_total,
}
import ./sections { Section, SharedColor, width_across }
import ./spacing {
  Spacing, a_stretch_gets_its_part, all_centers_are_inside, centers_are_mirrored, centers_before,
  is_within_a_thread,
}
import ./threads { ColorCount, Threads }
import ./units { Cm, Count, Length }

// All the neighboring threads of one color.
pub data Run { color: SharedColor, threads: Count }

// The runs are from left to right. A panel that's narrower than a thread may have none.
pub data PanelPlan { width: Length, threads: Int, runs: List<Run> }

// The panels are from left to right.
pub data Plan { thread_length: Cm, panels: List<PanelPlan> } where panels.size <= max_layout_panels

// Returns the threads twice: counted by color for buying yarn, and as a plan for winding them.
pub fn draw(sections: [Section], piece: Piece, widths: [Length]) -> (Threads, Plan) {
  proved require width_across(sections) == piece.width_cm.units
  proved require joined_width(widths) == piece.width_cm.units and widths.size <= max_layout_panels

  claim succeeds or fails :too_large
  claim if succeeds { is_drawn_from(result.1, result.0, sections, piece, widths) }
  claim if succeeds { widths_in(result.1) == widths }

  total = count_across(piece.width_cm, piece.warp_threads_per_cm)
  spacing = Spacing { width: piece.width_cm, threads: total }
  uncut = wind(sections, spacing)
  plan = Plan {
    thread_length: Cm.units(piece.thread_length()),
    panels: cut_at_seams(uncut, widths, spacing),
  }

  (Threads { total, by_color: count_colors(uncut, sections) }, plan)
}

// Each run after a panel's first is a change.
pub spec fn changes_between_runs(plan: Plan) -> Int {
  plan.panels.sum(panel => if panel.runs.size == 0 { 0 } else { panel.runs[1..].size })
}

pub fn Plan.color_changes(self) -> Int {
  claim result == changes_between_runs(self)

  @panels.sum(panel => max(panel.runs.size - 1, 0))
}

// The runs of the whole piece, as if it had no seams.
fn wind(sections: [Section], spacing: Spacing) -> List<Run> {
  proved require width_across(sections) == spacing.width.units

  claim threads_in(result) == spacing.threads
  claim follows_the_sections(colors_of(result), sections, spacing)
  claim every run in result {
    any section in sections { section.color == run.color }
  }

  var runs = List<Run>(), edge = 0
  for at, section in sections {
    invariant edge == width_across(sections[..at])
    invariant threads_in(runs) == centers_before(edge, spacing)

    invariant every done in 0..at {
      every thread in start_of(done, sections, spacing)..start_of(done + 1, sections, spacing) {
        0 <= thread < colors_of(runs).size and colors_of(runs)[thread] == sections[done].color
      }
    }

    proof a_stretch_gets_its_part(edge, edge + section.width.units, spacing)
    from = spacing.threads_before(edge)
    edge += section.width.units
    add_threads(edit runs, section.color, spacing.threads_before(edge) - from)
  }

  runs
}

fn cut_at_seams(uncut: [Run], widths: [Length], spacing: Spacing) -> List<PanelPlan> {
  proved require joined_width(widths) == spacing.width.units
    and threads_in(uncut) == spacing.threads

  claim colors_across(result) == colors_of(uncut)
  claim follows_the_seams(result, widths, spacing)

  proof all_centers_are_inside(spacing)
  var panels = List<PanelPlan>(), seam = 0
  for at, width in widths {
    invariant seam == joined_width(widths[..at]) and panels.size == at
    invariant colors_across(panels) == colors_of(uncut)[..centers_before(seam, spacing)]

    proof a_stretch_gets_its_part(seam, seam + width.units, spacing)
    from = spacing.threads_before(seam)
    seam += width.units
    to = spacing.threads_before(seam)
    panels.push(PanelPlan { width, threads: to - from, runs: runs_between(uncut, from, to) })
  }

  panels
}

// The runs of the threads from..to, counted from 0 at the left edge.
fn runs_between(uncut: [Run], from: Int, to: Int) -> List<Run> {
  proved require 0 <= from <= to <= threads_in(uncut) <= Int.max_value()

  claim colors_of(result) == colors_of(uncut)[from..to] and changes_color_each_time(result)

  var runs = List<Run>(), start = 0
  for at, run in uncut {
    invariant start == threads_in(uncut[..at]) and changes_color_each_time(runs)
    invariant colors_of(runs) == colors_of(uncut[..at])[min(from, start)..min(to, start)]

    end = start + run.threads
    add_threads(edit runs, run.color, end.clamp(from, to) - start.clamp(from, to))
    start = end
  }

  runs
}

fn add_threads(edit runs: List<Run>, color: SharedColor, threads: Int) {
  proved require 0 <= threads <= Int.max_value() - threads_in(runs)

  claim colors_of(runs) == colors_of(old runs) + solid(color, threads)
  claim if changes_color_each_time(old runs) { changes_color_each_time(runs) }
  claim every run in runs {
    run.color == color or any earlier in old runs { earlier.color == run.color }
  }

  if threads == 0 { return }

  if edit runs.last() is some(last) and last.color == color {
    last.threads += threads
  } else {
    runs.push(Run { color, threads })
  }
}

fn count_colors(uncut: [Run], sections: [Section]) -> List<ColorCount> {
  proved require threads_in(uncut) <= Int.max_value()
  proved require every run in uncut {
    any section in sections { section.color == run.color }
  }

  claim lists_the_colors(result, sections)
  claim every each in result { each.threads == threads_of(each.color, uncut) }
  claim result.sum(each => each.threads) == threads_in(uncut)

  var counts = Map<Text, Int>()

  // A ground is listed even if it gets no thread.
  for section in sections { counts[section.color.value] = 0 }
  for at, run in uncut {
    invariant counts.values().sum() == threads_in(uncut[..at])
    invariant every color: Text { (counts.get(color) else 0) == threads_of(color, uncut[..at]) }
    invariant every color: Text {
      counts.has(color) == any section in sections { section.color.value == color }
    }

    counts.get_or_insert(run.color.value, 0) += run.threads
  }

  counts.entry_list().map(entry => ColorCount { color: entry.key, threads: entry.value })
}
