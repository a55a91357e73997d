// Says which threads are on each side of a stripe's edge or a seam. An edge is in hundredths of a
// centimeter from the left of the piece, and threads are numbered from 0 at the left.

import ./units { Count, Length }

// A piece's width, divided equally among its threads.
pub data Spacing { width: Length, threads: Count }

// A center that's on the edge goes toward the piece's middle, and at the very middle it goes left.
spec fn has_center_before(thread: Int, edge: Int, spacing: Spacing) -> Bool {
  center = (2 * thread + 1) * spacing.width.units
  center < 2 * edge * spacing.threads
    or (center == 2 * edge * spacing.threads and 2 * edge >= spacing.width.units)
}

pub spec fn centers_before(edge: Int, spacing: Spacing) -> Int {
  opaque

  claim every thread: Int {
    (thread < result) == has_center_before(thread, edge, spacing)
  }

  tie = if 2 * edge < spacing.width.units { 1 } else { 0 }
  (2 * edge * spacing.threads + spacing.width.units - tie).floor_div(2 * spacing.width.units)
}

pub fn Spacing.threads_before(self, edge: Int) -> Int {
  require 0 <= edge <= @width.units

  claim result == centers_before(edge, self)

  rounding: Round = if edge < @width.units - edge { :half_down } else { :half_up }
  @threads.mul_div(edge, @width.units, rounding) else never
}

pub proof fn all_centers_are_inside(spacing: Spacing) {
  claim centers_before(0, spacing) == 0
  claim centers_before(spacing.width.units, spacing) == spacing.threads
}

// Whether the count is at most one thread from that width's exact part of the total.
pub spec fn is_within_a_thread(threads: Int, width: Int, spacing: Spacing) -> Bool {
  (threads - 1) * spacing.width.units
    <= width * spacing.threads
    <= (threads + 1) * spacing.width.units
}

pub proof fn a_stretch_gets_its_part(left: Int, right: Int, spacing: Spacing) {
  require left <= right

  spec threads = centers_before(right, spacing) - centers_before(left, spacing)

  claim threads >= 0 and is_within_a_thread(threads, right - left, spacing)
  claim if (right - left) * spacing.threads >= spacing.width.units { threads >= 1 }
}

// Apart from one at the very middle, a thread and its mirror image are on opposite sides of an edge
// and its mirror image.
pub proof fn centers_are_mirrored(thread: Int, edge: Int, spacing: Spacing) {
  require 0 <= thread < spacing.threads, 2 * thread + 1 != spacing.threads

  claim (thread < centers_before(edge, spacing))
    != (spacing.threads - 1 - thread < centers_before(spacing.width.units - edge, spacing))
}
