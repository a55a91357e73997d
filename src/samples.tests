// Inputs and helpers that the tests share, with round numbers so results can be checked by hand.

import ./collective { Collective, YarnPrice }
import ./piece { Layout, LayoutStripe, Piece, StripeGroup }
import ./sections { Section, as_woven, spread }
import ./threads { Threads }
import ./units { Count, Density, Length }
import ./weaver { Weaver }

pub fn plain_cloth() -> Piece {
  Piece {
    width_cm: 80,
    length_cm: 100,
    warp_threads_per_cm: 20,
    weft_rows_per_cm: 6,
    warp_take_up_percent: 25,
    weft_color: "white",
    ground_color: "white",
  }
}

pub fn group_of(stripes: [(Str, Length)], repeat: Count = 1) -> StripeGroup {
  StripeGroup {
    stripes: stripes.map(((color, width_cm)) => LayoutStripe { color, width_cm }),
    repeat,
  }
}

pub fn layout_of(stripes: [(Str, Length)], mirrored: Bool = false) -> Layout {
  Layout { mirrored, groups: [group_of(stripes)] }
}

pub fn laid_out(layout: Layout, width: Length = 80, density: Density = 20) -> Piece {
  Piece { ..plain_cloth(), width_cm: width, warp_threads_per_cm: density, layout }
}

// The sections that a piece's seams go by.
pub fn sections_as_woven(piece: Piece) -> List<Section> {
  layout = piece.layout else panic("the piece has a layout")
  as_woven(spread(layout, piece), layout, piece)
}

pub fn as_pairs(threads: Threads) -> List<(Text, Int)> {
  threads.by_color.map(each => (each.color, each.threads))
}

pub fn sample_weaver() -> Weaver {
  Weaver {
    max_panel_width_cm: 45,
    warp_threads_per_hour: 800,
    setup_minutes_per_panel: 90,
    rows_per_hour: 100,
    seam_cm_per_hour: 50,
    color_changes_per_hour: 40,
    pattern_cm2_per_hour: Map.of_pairs([("birds", 40), ("zigzag", 160)]),
  }
}

pub fn sample_collective() -> Collective {
  Collective {
    hourly_rate: 20,
    share_percent: 20,
    wholesale_markup_percent: 25,
    retail_markup_percent: 100,
    yarn_waste_percent: 0,
    yarns: Map.of_pairs([
      ("white", YarnPrice { meters: 1000, price: 10 }),
      ("red", YarnPrice { meters: 1000, price: 20 }),
      ("blue", YarnPrice { meters: 300, price: 10 }),
    ]),
  }
}
