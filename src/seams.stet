// Moves seams out of the stripes, as far as the weaver's panel limit allows. The piece's own two
// edges are treated as seams that never move, so that each panel lies between two seams.

import ./edges { Choice, choice_for, stripe_spans }
import ./piece { Piece }
import ./problem { Problem }
import ./sections { Section }
import ./units { Cm, Length }

// Takes the panels' widths from left to right, and returns them once the seams have moved.
pub fn keep_stripes_whole(
  widths: [Length],
  sections: [Section],
  piece: Piece,
  limit: Length,
) -> List<Length> {
  spans = stripe_spans(sections, piece)
  choices = seams_around(widths).map(seam => choice_for(seam, spans, piece.width_cm))
  widths_between(choose(choices, limit))
}

// From left to right, each seam gets the edge that it prefers if all the panels can still fit.
fn choose(choices: [Choice], limit: Length) -> List<Int> {
  var seams = leftmost_fit(choices, limit)

  // A seam can only move right from there, which narrows the panel after it.
  for at in 1..seams.size {
    preferred = choices[at].preferred
    if preferred > seams[at] and preferred - seams[at - 1] <= limit.units { seams[at] = preferred }
  }

  seams
}

// Puts each seam on its left edge, unless that makes the panel after it too wide.
fn leftmost_fit(choices: [Choice], limit: Length) -> List<Int> {
  var seams = choices.map(choice => min(choice.preferred, choice.other))
  for at in reverse 0..seams.size - 1 {
    if seams[at + 1] - seams[at] > limit.units {
      seams[at] = max(choices[at].preferred, choices[at].other)
      if seams[at + 1] - seams[at] > limit.units { fail Problem.no_room_to_move_seams }
    }
  }

  seams
}

fn seams_around(widths: [Length]) -> List<Int> {
  var seams: List<Int> = [0]
  for at, width in widths { seams.push(seams[at] + width.units) }
  seams
}

// No two seams have met or crossed, since one panel fewer couldn't cover the piece.
fn widths_between(seams: [Int]) -> List<Length> {
  var widths = List<Length>()
  for at in 1..seams.size { widths.push(Cm.units(seams[at] - seams[at - 1])) }
  widths
}
