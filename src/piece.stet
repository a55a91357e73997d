// What a member says about the textile that she wants to price.

import json { Json }
import ./exact
import ./units { Allowance, Count, Coverage, Density, Length, Minutes, Surcharge }

// The dimensions are those of the finished cloth. The warp runs along its length.
pub data Piece is Json {
  width_cm: Length,
  length_cm: Length,
  warp_threads_per_cm: Density,
  weft_rows_per_cm: Density,
  warp_take_up_percent: Surcharge,  // how much longer a warp thread is than the cloth
  extra_warp_cm: Allowance = 0,     // on each thread, for fringes and tying on
  weft_color: Text,
  ground_color: Text,  // the warp wherever there's no stripe
  stripes: List<Stripe> = [],
  layout: Layout? = none,  // in place of `stripes`, to get a plan for each panel
  bands: List<Band> = [],
  finishing_minutes: Minutes = 0,  // washing, fringes, a neckline and so on
}

// A stripe of colored warp, which runs the whole length of the piece.
pub data Stripe { color: Text, width_cm: Length, count: Count = 1 }

pub const max_layout_stripes = 10_000  // once they're repeated and mirrored
pub const max_layout_panels = 100

// The claims have these limits written out for themselves, so that a slip above fails a proof.
pub spec fn stripes_allowed() -> Int { 10_000 }
pub spec fn panels_allowed() -> Int { 100 }

// Where each stripe goes. The groups run from the left edge, and ground fills what's left.
pub data Layout {
  mirrored: Bool = false,  // whether the same stripes also run inward from the right edge
  groups: List<StripeGroup> = [],
  whole_stripes: Bool = false,  // whether no seam may cut a stripe, even if that takes more panels
}

pub data StripeGroup { stripes: LayoutStripes, repeat: Count = 1 }

pub type LayoutStripes = List<LayoutStripe> where it.size > 0, "needs at least one stripe"

// Unlike a Stripe it has no count, since copies of it side by side would be one wide stripe.
pub data LayoutStripe { color: Text, width_cm: Length }

// A band of hand-inserted pattern, which runs across every panel.
pub data Band {
  pattern: Text,   // one of the patterns that the weaver has a speed for
  colors: Colors,  // they share the band's yarn equally
  length_cm: Length,
  count: Count = 1,
  strands: Count = 1,                // how many are laid in together in each row
  coverage_percent: Coverage = 100,  // how much of the band the pattern fills
}

pub type Colors = List<Text> where it.size > 0, "needs at least one color"

pub spec fn has_a_stripe_of(color: Str, piece: Piece) -> Bool {
  any stripe in piece.stripes { stripe.color == color }
}

pub spec fn has_a_band_of(color: Str, piece: Piece) -> Bool {
  any band in piece.bands {
    any each in band.colors { each == color }
  }
}

pub spec fn bands_fit(piece: Piece) -> Bool {
  piece.bands.sum(band => band.length_cm.units * band.count) <= piece.length_cm.units
}

pub fn Piece.has_room_for_bands(self) -> Bool {
  claim result == bands_fit(self)

  var room = @length_cm.units
  for band in @bands {
    if i128(band.length_cm.units) * band.count > room { return false }
    room -= band.length_cm.units * band.count
  }

  true
}

pub spec fn thread_total(piece: Piece) -> Int {
  (piece.width_cm.units * piece.warp_threads_per_cm.units).ceil_div(10_000)
}

// Whether a stretch of the warp, in hundredths of a centimeter, is at least one thread wide.
pub spec fn holds_a_thread(width: Int, piece: Piece) -> Bool {
  width * piece.warp_threads_per_cm.units >= 10_000
}

internal fn is_narrower_than_a_thread(width: Length, density: Density) -> Bool {
  i128(width.units) * density.units < 10_000
}

pub spec fn length_of_a_thread(piece: Piece) -> Int {
  woven = (piece.length_cm.units * (10_000 + piece.warp_take_up_percent.units)).ceil_div(10_000)
  woven + piece.extra_warp_cm.units
}

// The length of one warp thread, in hundredths of a centimeter and before waste.
internal fn Piece.thread_length(self) -> Int {
  claim if succeeds { result == length_of_a_thread(self) }

  exact.add(exact.increase(@length_cm.units, @warp_take_up_percent), @extra_warp_cm.units)
}

// How many threads or rows it takes to fill a distance, with a part of one counted as a whole one.
pub fn count_across(distance: Length, density: Density) -> Count {
  claim if succeeds {
    (result - 1) * 10_000 < distance.units * density.units <= result * 10_000
  }

  exact.scale_up(distance.units, density.units, 10_000)
}
