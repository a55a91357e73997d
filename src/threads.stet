// Counts the warp threads of each color.

import decimal
import ./piece {
  Piece, Stripe, count_across, has_a_stripe_of, holds_a_thread, is_narrower_than_a_thread,
  thread_total,
}
import ./problem { Problem }
import ./units { Count }

pub data ColorCount { color: Text, threads: Int } where threads >= 0

// The colors are in the order of their first stripes, and the ground follows if it has no stripe.
pub data Threads { total: Count, by_color: List<ColorCount> }

spec fn width_of_stripes(stripes: [Stripe]) -> Int {
  stripes.sum(stripe => stripe.width_cm.units * stripe.count)
}

spec fn striped_width_of(color: Str, stripes: [Stripe]) -> Int {
  stripes.sum(stripe => if stripe.color == color {
    stripe.width_cm.units * stripe.count
  } else {
    0
  })
}

// How much of the piece's width has this color, in hundredths of a centimeter.
pub spec fn width_of(color: Str, piece: Piece) -> Int {
  claim result == 0 or color == piece.ground_color or has_a_stripe_of(color, piece)

  ground = piece.width_cm.units - width_of_stripes(piece.stripes)
  striped_width_of(color, piece.stripes) + if color == piece.ground_color { ground } else { 0 }
}

// Whether the count is less than one thread from the color's exact part of the total.
spec fn is_in_proportion(each: ColorCount, total: Int, piece: Piece) -> Bool {
  width = piece.width_cm.units
  (each.threads - 1) * width < total * width_of(each.color, piece) < (each.threads + 1) * width
}

// Whether the warp's colors, and no others, are listed once each with their part of the threads.
pub spec fn follows_the_stripes(threads: Threads, piece: Piece) -> Bool {
  listed = threads.by_color
  (every color: Text {
    if width_of(color, piece) > 0 {
      any each in listed { each.color == color }
    }
  })
    and (every i, each in listed {
      every j in 0..i { listed[j].color != each.color }
    })
    and every each in listed {
      width_of(each.color, piece) > 0 and is_in_proportion(each, threads.total, piece)
    }
}

pub spec fn stripes_fit(piece: Piece) -> Bool {
  width_of_stripes(piece.stripes) <= piece.width_cm.units
    and every stripe in piece.stripes { holds_a_thread(stripe.width_cm.units, piece) }
}

// Whether the stripes really have this problem.
pub spec fn has_problem(piece: Piece, problem: Problem) -> Bool {
  match problem {
    :stripes_too_wide => width_of_stripes(piece.stripes) > piece.width_cm.units
    :stripe_too_thin(color) => any stripe in piece.stripes {
      stripe.color == color and not holds_a_thread(stripe.width_cm.units, piece)
    }
    else => false
  }
}

pub fn count(piece: Piece) -> Threads {
  claim if fails Problem(problem) { problem is :too_large or has_problem(piece, problem) }
  claim if succeeds { stripes_fit(piece) and follows_the_stripes(result, piece) }
  claim if succeeds { result.by_color.sum(each => each.threads) == result.total }
  claim if succeeds { result.total == thread_total(piece) }

  // Rounding each color alone would gain or lose threads, so the total is shared out instead.
  total = count_across(piece.width_cm, piece.warp_threads_per_cm)
  widths = widths_by_color(piece)
  shares =
    decimal.split_by_weights(total, widths.values()) else panic("the colors' widths are positive")

  colors = widths.keys()
  by_color = List.filled_by(shares.size, i => ColorCount { color: colors[i], threads: shares[i] })
  Threads { total, by_color }
}

// In hundredths of a centimeter.
fn widths_by_color(piece: Piece) -> Map<Text, Int> {
  claim if fails Problem(problem) { has_problem(piece, problem) }
  claim if succeeds {
    stripes_fit(piece) and result.values().sum() == piece.width_cm.units
  }

  claim if succeeds {
    every color: Text { (result.get(color) else 0) == width_of(color, piece) }
  }

  claim if succeeds {
    every _, width in result { width > 0 }
  }

  var widths = Map<Text, Int>(), ground = piece.width_cm.units
  for at, stripe in piece.stripes {
    invariant ground >= 0 and widths.values().sum() + ground == piece.width_cm.units
    invariant every _, width in widths { 0 < width <= piece.width_cm.units - ground }
    invariant ground == piece.width_cm.units - width_of_stripes(piece.stripes[..at])
    invariant every color: Text {
      (widths.get(color) else 0) == striped_width_of(color, piece.stripes[..at])
    }

    if is_narrower_than_a_thread(stripe.width_cm, piece.warp_threads_per_cm) {
      fail Problem.stripe_too_thin(stripe.color)
    }

    if i128(stripe.width_cm.units) * stripe.count > ground { fail Problem.stripes_too_wide }

    width = stripe.width_cm.units * stripe.count
    widths.get_or_insert(stripe.color, 0) += width
    ground -= width
  }

  if ground > 0 { widths.get_or_insert(piece.ground_color, 0) += ground }
  widths
}

spec fn stripe_count_of(color: Str, stripes: [Stripe]) -> Int {
  stripes.sum(stripe => if stripe.color == color { stripe.count } else { 0 })
}

// Rounding never loses a stripe: a color has at least one thread for each of its stripes.
pub proof fn every_stripe_can_be_warped(piece: Piece, color: Str) {
  spec stripe_count = stripe_count_of(color, piece.stripes)

  claim if count(piece) returns threads {
    stripe_count == 0
      or any each in threads.by_color { each.color == color and each.threads >= stripe_count }
  }

  stripes_hold_a_thread_each(color, piece.stripes, piece)
  if count(piece) returns threads {
    prove stripe_count >= 0
    prove width_of(color, piece) >= striped_width_of(color, piece.stripes) >= 0
    prove width_of(color, piece) * piece.warp_threads_per_cm.units >= stripe_count * 10_000
    prove threads.total * 10_000 >= piece.width_cm.units * piece.warp_threads_per_cm.units
    prove threads.total * width_of(color, piece) >= stripe_count * piece.width_cm.units
    prove stripe_count == 0 or width_of(color, piece) > 0
  }
}

pub spec fn has_a_thread_of_ground(piece: Piece) -> Bool {
  holds_a_thread(piece.width_cm.units - width_of_stripes(piece.stripes), piece)
}

// Nor does it lose the ground, if the stripes leave room for a thread of it.
pub proof fn the_ground_can_be_warped(piece: Piece) {
  claim if has_a_thread_of_ground(piece) and count(piece) returns threads {
    any each in threads.by_color { each.color == piece.ground_color and each.threads >= 1 }
  }

  if has_a_thread_of_ground(piece) and count(piece) returns threads {
    prove holds_a_thread(width_of(piece.ground_color, piece), piece)
    prove threads.total * width_of(piece.ground_color, piece) >= piece.width_cm.units
  }
}

proof fn stripes_hold_a_thread_each(color: Str, stripes: [Stripe], piece: Piece) {
  claim if every stripe in stripes { holds_a_thread(stripe.width_cm.units, piece) } {
    striped_width_of(color, stripes) * piece.warp_threads_per_cm.units
      >= stripe_count_of(color, stripes) * 10_000
  }
}
