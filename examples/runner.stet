// Prices a table runner through the library, and tries two discounts.

import fairprice { Band, Collective, Piece, Quote, Stripe, Weaver, YarnPrice }

fn main() {
  runner = Piece {
    width_cm: 50,
    length_cm: 120,
    warp_threads_per_cm: 22,
    weft_rows_per_cm: 7,
    warp_take_up_percent: 15,
    weft_color: "white",
    ground_color: "white",
    stripes: [Stripe { color: "red", width_cm: 2.5, count: 4 }],
    bands: [Band { pattern: "birds", colors: ["red"], length_cm: 6, count: 2 }],
  }

  weaver = Weaver {
    max_panel_width_cm: 42,
    warp_threads_per_hour: 600,
    setup_minutes_per_panel: 120,
    rows_per_hour: 110,
    seam_cm_per_hour: 45,
    color_changes_per_hour: 40,
    pattern_cm2_per_hour: Map.of_pairs([("birds", 30)]),
  }

  collective = Collective {
    hourly_rate: 16.50,
    share_percent: 12,
    wholesale_markup_percent: 15,
    retail_markup_percent: 60,
    yarn_waste_percent: 10,
    yarns: Map.of_pairs([
      ("white", YarnPrice { meters: 7600, price: 70 }),
      ("red", YarnPrice { meters: 7600, price: 95 }),
    ]),
  }

  prices = Quote.new(runner, weaver, collective).prices
  Console.print("Retail is {prices.retail}, and her wage is {prices.wage}.")
  Console.print("At 30% off, she gets {prices.sell(:retail, 30).weaver}.")
  _ = prices.sell(:retail, 50) catch refusal { Console.print("At 50% off, {refusal}.") }
}
