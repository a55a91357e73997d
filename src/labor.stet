// Works out how long a piece takes, at the weaver's own speeds.

import ./exact
import ./panels { Panels }
import ./piece { Band, Piece, bands_fit, count_across, length_of_a_thread }
import ./problem { Problem }
import ./units { Count, Minutes, Speed, whole }
import ./weaver { Weaver }

pub data BandTime { pattern: Text, minutes: Minutes }

// The minutes for each task. `patterns` has an entry for each of the piece's bands, in order.
pub data Labor {
  warping: Minutes,
  color_changes: Minutes = 0,
  setup: Minutes,
  weaving: Minutes,
  patterns: List<BandTime>,
  joining: Minutes,
  finishing: Minutes,
}

pub spec fn minutes_in(labor: Labor) -> Int {
  labor.warping
    + labor.color_changes
    + labor.setup
    + labor.weaving
    + labor.patterns.sum(band => band.minutes)
    + labor.joining
    + labor.finishing
}

pub fn Labor.total(self) -> Minutes fails Problem {
  claim succeeds or fails :too_large
  claim if succeeds { result == minutes_in(self) }

  var total: Minutes = 0
  for minutes in [@warping, @color_changes, @setup, @weaving, @joining, @finishing] {
    total = exact.add(total, minutes)
  }

  for band in @patterns { total = exact.add(total, band.minutes) }
  total
}

// Whether someone who does `per_hour` of work in an hour can finish `work` in these minutes, and
// couldn't in a minute less.
spec fn is_just_enough(minutes: Int, work: Int, per_hour: Int) -> Bool {
  (minutes - 1) * per_hour < work * 60 <= minutes * per_hour
}

spec fn is_just_enough_for_warp(minutes: Int, piece: Piece, weaver: Weaver, threads: Int) -> Bool {
  speed = weaver.warp_threads_per_hour.units
  if weaver.timed_warp_cm is some(timed) and length_of_a_thread(piece) > timed.units {
    is_just_enough(minutes, threads * length_of_a_thread(piece) * 100, speed * timed.units)
  } else {
    is_just_enough(minutes, threads * 100, speed)
  }
}

spec fn is_just_enough_for_changes(minutes: Int, weaver: Weaver, change_count: Int) -> Bool {
  speed = weaver.color_changes_per_hour else return change_count == 0 and minutes == 0
  is_just_enough(minutes, change_count * 100, speed.units)
}

spec fn is_just_enough_for_band(time: BandTime, band: Band, piece: Piece, weaver: Weaver) -> Bool {
  speed = weaver.pattern_cm2_per_hour.get(band.pattern) else return false
  area = piece.width_cm.units * band.length_cm.units * band.count
  time.pattern == band.pattern
    and is_just_enough(time.minutes, area * band.coverage_percent.units, speed.units * 100 * 10_000)
}

// Whether she can really do each task in the time that she's paid for, with no minute to spare.
pub spec fn covers_the_work(
  labor: Labor,
  piece: Piece,
  weaver: Weaver,
  panel_count: Int,
  thread_count: Int,
  change_count: Int,
) -> Bool {
  rows = panel_count * (piece.length_cm.units * piece.weft_rows_per_cm.units).ceil_div(10_000)
  seam_length = (panel_count - 1) * piece.length_cm.units
  is_just_enough_for_warp(labor.warping, piece, weaver, thread_count)
    and is_just_enough_for_changes(labor.color_changes, weaver, change_count)
    and labor.setup == panel_count * weaver.setup_minutes_per_panel
    and is_just_enough(labor.weaving, rows * 100, weaver.rows_per_hour.units)
    and is_just_enough(labor.joining, seam_length, weaver.seam_cm_per_hour.units)
    and labor.finishing == piece.finishing_minutes
    and labor.patterns.size == piece.bands.size
    and every i, band in piece.bands {
      is_just_enough_for_band(labor.patterns[i], band, piece, weaver)
    }
}

// Whether the bands really have this problem.
pub spec fn has_problem(piece: Piece, weaver: Weaver, problem: Problem) -> Bool {
  match problem {
    :bands_too_long => not bands_fit(piece)
    :unknown_pattern(pattern) => not weaver.pattern_cm2_per_hour.has(pattern)
      and piece.bands.any(band => band.pattern == pattern)
    else => false
  }
}

pub fn estimate(
  piece: Piece,
  weaver: Weaver,
  panels: Panels,
  thread_count: Count,
  change_count: Int,
) -> Labor {
  require change_count >= 0

  claim if succeeds {
    bands_fit(piece)
      and covers_the_work(result, piece, weaver, panels.count, thread_count, change_count)
  }

  claim if fails Problem(problem) {
    problem is :too_large
      or has_problem(piece, weaver, problem)
      or (problem is :no_color_change_speed
        and change_count > 0
        and weaver.color_changes_per_hour is none)
  }

  if not piece.has_room_for_bands() { fail Problem.bands_too_long }

  // Each panel is woven by itself, so each has all of the piece's rows.
  rows = exact.multiply(count_across(piece.length_cm, piece.weft_rows_per_cm), panels.count)
  seam_length = exact.multiply(piece.length_cm.units, panels.seams())
  Labor {
    warping: time_warp(piece, weaver, thread_count),
    color_changes: time_color_changes(weaver, change_count),
    setup: exact.multiply(weaver.setup_minutes_per_panel, panels.count),
    weaving: minutes_for(rows, 1, weaver.rows_per_hour),
    patterns: piece.bands.map(band => time_band(band, piece, weaver)),
    joining: minutes_for(seam_length, 100, weaver.seam_cm_per_hour),
    finishing: piece.finishing_minutes,
  }
}

fn time_warp(piece: Piece, weaver: Weaver, thread_count: Count) -> Minutes {
  claim if succeeds { is_just_enough_for_warp(result, piece, weaver, thread_count) }

  speed = weaver.warp_threads_per_hour
  length = piece.thread_length()
  if weaver.timed_warp_cm is some(timed) and length > timed.units {
    return minutes_for(exact.multiply(thread_count, length), timed.units, speed)
  }

  // A shorter warp is no quicker, since she still handles every thread.
  minutes_for(thread_count, 1, speed)
}

fn time_color_changes(weaver: Weaver, change_count: Int) -> Minutes {
  require change_count >= 0

  claim if succeeds { is_just_enough_for_changes(result, weaver, change_count) }

  if change_count == 0 { return 0 }

  speed = weaver.color_changes_per_hour else fail Problem.no_color_change_speed
  minutes_for(change_count, 1, speed)
}

fn time_band(band: Band, piece: Piece, weaver: Weaver) -> BandTime {
  claim if succeeds { is_just_enough_for_band(result, band, piece, weaver) }

  speed =
    weaver.pattern_cm2_per_hour.get(band.pattern) else fail Problem.unknown_pattern(band.pattern)
  length = exact.multiply(band.length_cm.units, band.count)
  area = exact.multiply(piece.width_cm.units, length)
  minutes = minutes_for(exact.multiply(area, band.coverage_percent.units), 100 * 100 * whole, speed)
  BandTime { pattern: band.pattern, minutes }
}

// The time for `work` ÷ `scale` of whatever the speed measures, rounded up to a whole minute.
fn minutes_for(work: Int, scale: Count, speed: Speed) -> Minutes {
  require work >= 0

  claim if succeeds { is_just_enough(result, work * 100, speed.units * scale) }

  exact.scale_up(work, 60 * 100, exact.multiply(speed.units, scale))
}

// Compares the times for one piece, with and without her `timed_warp_cm`.
pub proof fn only_warping_grows(
  timed: Labor,
  untimed: Labor,
  piece: Piece,
  weaver: Weaver,
  panel_count: Count,
  thread_count: Count,
  change_count: Int,
) {
  require covers_the_work(timed, piece, weaver, panel_count, thread_count, change_count)
  require covers_the_work(
    untimed,
    piece,
    Weaver { ..weaver, timed_warp_cm: none },
    panel_count,
    thread_count,
    change_count,
  )

  claim timed == Labor { ..untimed, warping: timed.warping }
  claim minutes_in(timed) >= minutes_in(untimed)

  prove timed.warping >= untimed.warping
}
