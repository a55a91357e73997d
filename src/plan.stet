// Works out the runs of color that she winds for each panel of a piece with a layout.

import ./panels { Panels }
import ./piece { Piece, count_across, max_layout_panels }
import ./problem { Problem }
import ./sections { Section, SharedColor }
import ./spacing { Spacing }
import ./threads { ColorCount, Threads }
import ./units { Cm, Count, Length }

// All the neighboring threads of one color.
pub data Run { color: SharedColor, threads: Count }

// The runs are from left to right. A panel that's narrower than a thread may have none.
pub data PanelPlan { width: Length, threads: Int, runs: List<Run> }

// The panels are from left to right.
pub data Plan { thread_length: Cm, panels: List<PanelPlan> } where panels.size <= max_layout_panels

// Returns the warp twice: counted by color for buying its yarn, and as a plan for winding it.
pub fn draw(sections: [Section], piece: Piece, panels: Panels) -> (Threads, Plan) {
  if panels.count > max_layout_panels { fail Problem.too_many_panels }

  total = count_across(piece.width_cm, piece.warp_threads_per_cm)
  spacing = Spacing { width: piece.width_cm, threads: total }
  warp = wind(sections, spacing)
  plan = Plan {
    thread_length: Cm.units(piece.thread_length()),
    panels: cut_at_seams(warp, panels.widths(), spacing),
  }

  (Threads { total, by_color: count_colors(warp, sections) }, plan)
}

pub fn Plan.color_changes(self) -> Int { @panels.sum(panel => max(panel.runs.size - 1, 0)) }

// The runs of the whole piece, as if it had no seams.
fn wind(sections: [Section], spacing: Spacing) -> List<Run> {
  var runs = List<Run>(), edge = 0
  for section in sections {
    from = spacing.threads_before(edge)
    edge += section.width.units
    add_threads(edit runs, section.color, spacing.threads_before(edge) - from)
  }

  runs
}

fn cut_at_seams(warp: [Run], widths: [Length], spacing: Spacing) -> List<PanelPlan> {
  var panels = List<PanelPlan>(), seam = 0
  for width in widths {
    from = spacing.threads_before(seam)
    seam += width.units
    to = spacing.threads_before(seam)
    panels.push(PanelPlan { width, threads: to - from, runs: runs_between(warp, from, to) })
  }

  panels
}

// The runs of the threads from..to, counted from 0 at the left edge.
fn runs_between(warp: [Run], from: Int, to: Int) -> List<Run> {
  var runs = List<Run>(), start = 0
  for run in warp {
    end = start + run.threads
    add_threads(edit runs, run.color, end.clamp(from, to) - start.clamp(from, to))
    start = end
  }

  runs
}

fn add_threads(edit runs: List<Run>, color: SharedColor, threads: Int) {
  if threads == 0 { return }

  if edit runs.last() is some(last) and last.color == color {
    last.threads += threads
  } else {
    runs.push(Run { color, threads })
  }
}

fn count_colors(warp: [Run], sections: [Section]) -> List<ColorCount> {
  var counts = Map<Text, Int>()

  // A ground is listed even if it gets no thread.
  for section in sections { counts[section.color.value] = 0 }
  for run in warp { counts.get_or_insert(run.color.value, 0) += run.threads }
  counts.map((color, threads) => ColorCount { color, threads })
}
