// Inputs that the tests share, with round numbers so that results can be checked by hand.

import ./piece { Piece }
import ./weaver { Weaver }

pub fn plain_cloth() -> Piece {
  Piece {
    width_cm: 80,
    length_cm: 100,
    warp_threads_per_cm: 20,
    weft_rows_per_cm: 6,
    ground_color: "white",
  }
}

pub fn sample_weaver() -> Weaver {
  Weaver {
    max_panel_width_cm: 45,
    warp_threads_per_hour: 800,
    setup_minutes_per_panel: 90,
    rows_per_hour: 100,
    seam_cm_per_hour: 50,
    pattern_cm2_per_hour: Map.of_pairs([("birds", 40), ("zigzag", 160)]),
  }
}
