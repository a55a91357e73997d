// Counts the warp threads of each color.

import decimal
import ./piece { Piece, count_across }
import ./problem { Problem }
import ./units { Count }

pub data ColorCount { color: Text, threads: Int } where threads >= 0

// The colors are in the order of their first stripes, and the ground follows if it has no stripe.
pub data Threads { total: Count, by_color: List<ColorCount> }

pub fn count(piece: Piece) -> Threads {
  claim if succeeds { result.by_color.sum(each => each.threads) == result.total }
  claim if succeeds {
    result.total == count_across(piece.width_cm, piece.warp_threads_per_cm)
  }

  // Rounding each color alone would gain or lose threads, so the total is shared out instead.
  total = count_across(piece.width_cm, piece.warp_threads_per_cm)
  widths = widths_by_color(piece)
  shares =
    decimal.split_by_weights(total, widths.values()) else panic("the colors' widths are positive")

  colors = widths.keys()
  by_color = List.filled_by(shares.size, i => ColorCount { color: colors[i], threads: shares[i] })
  Threads { total, by_color }
}

// In hundredths of a centimeter.
fn widths_by_color(piece: Piece) -> Map<Text, Int> {
  claim if succeeds { result.values().sum() == piece.width_cm.units }

  var widths = Map<Text, Int>(), ground = piece.width_cm.units
  for stripe in piece.stripes {
    invariant ground >= 0 and widths.values().sum() + ground == piece.width_cm.units
    invariant every _, width in widths { 0 <= width <= piece.width_cm.units - ground }

    if i128(stripe.width_cm.units) * piece.warp_threads_per_cm.units < 10_000 {
      fail Problem.stripe_too_thin(stripe.color)
    }

    if i128(stripe.width_cm.units) * stripe.count > ground { fail Problem.stripes_too_wide }

    width = stripe.width_cm.units * stripe.count
    widths.get_or_insert(stripe.color, 0) += width
    ground -= width
  }

  if ground > 0 { widths.get_or_insert(piece.ground_color, 0) += ground }
  widths
}
