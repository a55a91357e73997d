// Divides a piece into panels that are narrow enough for the weaver's loom.

import ./piece { max_layout_panels, panels_allowed }
import ./units { Cm, Count, Length }

pub data PanelGroup { count: Count, width: Length }

// Panels of the same width are grouped, widest first.
pub data Panels { count: Count, groups: List<PanelGroup> }

pub spec fn joined_width(widths: [Length]) -> Int { widths.sum(width => width.units) }

pub spec fn cover(panels: Panels, width: Length) -> Bool {
  panels.groups.sum(group => group.count) == panels.count
    and panels.groups.sum(group => group.count * group.width.units) == width.units
}

// Panels meet selvedge to selvedge, so a seam takes none of the width.
pub fn divide(width: Length, limit: Length) -> Panels {
  claim every group in result.groups { group.width <= limit }
  claim result.groups.sum(group => group.count * group.width.units) == width.units
  claim result.groups.sum(group => group.count) == result.count

  // One panel fewer couldn't cover the width, and the panels are as even as they can be.
  claim (result.count - 1) * limit.units < width.units
  claim every a in result.groups {
    every b in result.groups { a.width.units - b.width.units <= 1 }
  }

  count = width.units.ceil_div(limit.units)
  narrow = width.units / count
  wide_count = width.units % count
  narrow_group = PanelGroup { count: count - wide_count, width: Cm.units(narrow) }
  if wide_count == 0 { return Panels { count, groups: [narrow_group] } }

  wide_group = PanelGroup { count: wide_count, width: Cm.units(narrow + 1) }
  Panels { count, groups: [wide_group, narrow_group] }
}

// Lists those even panels one by one, from left to right, with the wider ones on the left. Returns
// none if there are more of them than a layout may have.
pub fn even_widths(width: Length, limit: Length) -> List<Length>? {
  claim (result is none) == (width.units > panels_allowed() * limit.units)
  claim if result is some(widths) {
    joined_width(widths) == width.units
      and widths.size <= panels_allowed()
      and (widths.size - 1) * limit.units < width.units
      and every each in widths { each <= limit }
  }

  even = divide(width, limit)
  if even.count > max_layout_panels { return none }

  ungrouped(even.groups)
}

fn ungrouped(groups: [PanelGroup]) -> List<Length> {
  proved require groups.sum(group => group.count) <= panels_allowed()

  claim result.size == groups.sum(group => group.count)
  claim joined_width(result) == groups.sum(group => group.count * group.width.units)
  claim every width in result {
    any group in groups { group.width == width }
  }

  groups.flat_map(group => List.filled(group.count, group.width))
}

spec fn is_widest_first(groups: [PanelGroup]) -> Bool {
  every at, group in groups {
    every earlier in 0..at { groups[earlier].width > group.width }
  }
}

spec fn count_of(width: Length, groups: [PanelGroup]) -> Int {
  groups.sum(group => if group.width == width { group.count } else { 0 })
}

// Whether each of these widths, and no other, is listed once with its count, widest first.
pub spec fn is_a_tally(panels: Panels, widths: [Length]) -> Bool {
  panels.count == widths.size and is_widest_first(panels.groups) and every width: Length {
    count_of(width, panels.groups) == widths.count(each => each == width)
  }
}

// Groups panels that may each have a different width.
internal fn tally(widths: [Length]) -> Panels {
  require widths.size >= 1

  claim is_a_tally(result, widths)
  claim result.groups.sum(group => group.count) == result.count
  claim result.groups.sum(group => group.count * group.width.units) == joined_width(widths)
  claim every group in result.groups { widths.has(group.width) }

  var groups = List<PanelGroup>()
  for width in widths { add_panel(edit groups, width) }
  Panels { count: widths.size, groups }
}

fn add_panel(edit groups: List<PanelGroup>, width: Length) {
  proved require is_widest_first(groups) and groups.sum(group => group.count) < Int.max_value()

  claim is_widest_first(groups)
  claim groups.sum(group => group.count) == (old groups).sum(group => group.count) + 1
  claim groups.sum(group => group.count * group.width.units)
    == (old groups).sum(group => group.count * group.width.units) + width.units
  claim every other: Length {
    count_of(other, groups) == count_of(other, old groups) + if other == width { 1 } else { 0 }
  }

  claim every group in groups {
    group.width == width or any earlier in old groups { earlier.width == group.width }
  }

  at = groups.find_where(group => group.width <= width) else groups.size
  if at < groups.size and groups[at].width == width {
    groups[at].count += 1
  } else {
    groups.insert(at, PanelGroup { count: 1, width })
  }
}

pub fn Panels.seams(self) -> Int { @count - 1 }
