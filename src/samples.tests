// Inputs that the tests share, with round numbers so that results can be checked by hand.

import ./piece { Piece }

pub fn plain_cloth() -> Piece {
  Piece { width_cm: 80, length_cm: 100, warp_threads_per_cm: 20, ground_color: "white" }
}
