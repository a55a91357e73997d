// Converts between the panels' widths and their seams' positions. A position is in hundredths of a
// centimeter from the left of the piece. The piece's own two edges count as seams that never move,
// so that each panel lies between two seams.

import ../panels { joined_width }
import ../units { Cm, Length }

// Where the seam is that has this many panels on its left.
pub spec fn seam_after(count: Int, widths: [Length]) -> Int {
  require 0 <= count <= widths.size

  joined_width(widths[..count])
}

pub spec fn seams_of(widths: [Length]) -> [Int] {
  range_list(0, widths.size + 1).map(at => seam_after(at, widths))
}

pub fn seams_around(widths: [Length]) -> List<Int> {
  proved require joined_width(widths) <= Int.max_value()

  claim result.size == widths.size + 1
  claim every at, seam in result { seam == seam_after(at, widths) }

  var seams: List<Int> = [0]
  for at, width in widths { seams.push(seams[at] + width.units) }
  seams
}

pub fn widths_between(seams: [Int]) -> List<Length> {
  proved require seams.size >= 1 and seams[0] == 0
  proved require every at in 1..seams.size { 0 <= seams[at - 1] < seams[at] }

  claim result.size == seams.size - 1
  claim every at, width in result { width.units == seams[at + 1] - seams[at] }
  claim every at, seam in seams { seam == seam_after(at, result) }

  var widths = List<Length>()
  for at in 1..seams.size { widths.push(Cm.units(seams[at] - seams[at - 1])) }
  widths
}
