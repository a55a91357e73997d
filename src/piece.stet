// What a member says about the textile that she wants to price.

import ./exact
import ./units { Count, Density, Length }

// The dimensions are those of the finished cloth. The warp runs along its length.
pub data Piece {
  width_cm: Length,
  length_cm: Length,
  warp_threads_per_cm: Density,
  ground_color: Text,  // the warp wherever there's no stripe
  stripes: List<Stripe> = [],
}

// A stripe of colored warp, which runs the whole length of the piece.
pub data Stripe { color: Text, width_cm: Length, count: Count = 1 }

// How many threads or rows it takes to fill a distance, with a part of one counted as a whole one.
pub fn count_across(distance: Length, density: Density) -> Count {
  claim if succeeds {
    (result - 1) * 10_000 < distance.units * density.units <= result * 10_000
  }

  exact.scale_up(distance.units, density.units, 10_000)
}
