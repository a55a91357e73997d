import ./piece { Band, Stripe }
import ./samples { plain_cloth, sample_collective, sample_weaver }

test "a report shows the plan, the costs and who gets what" {
  piece = Piece {
    ..plain_cloth(),
    stripes: [Stripe { color: "blue", width_cm: 3 }],
    bands: [Band { pattern: "birds", colors: ["red"], length_cm: 10 }],
    finishing_minutes: 6,
  }

  expect describe(piece, Quote.new(piece, sample_weaver(), sample_collective())) == """
    Panels           count
      40.00 cm wide      2

    Warp     threads
      blue        60
      white     1540
      total     1600

    Yarn     meters   cost
      blue       75   2.50
      white    2405  24.05
      red        48   0.96
      total          27.51

    Work              hours    wage
      warping          2:00
      loom setup       3:00
      plain weave     12:00
      pattern: birds  20:00
      joining          2:00
      finishing        0:06
      total           39:06  782.00

    Prices         price   yarn  collective   weaver
      lowest     1011.88  27.51      202.37   782.00
      wholesale  1264.85  27.51      252.97   984.37
      retail     2529.70  27.51      505.94  1996.25

    Largest discount
      wholesale       20.00%
      retail          60.00%

    """
}

test "a sale shows who gets what" {
  expect describe_sale(Prices.new(40, 600, sample_collective()).sell_at(500)) == """
    Sale       price   yarn  collective  weaver
      agreed  500.00  40.00      100.00  360.00

    """
}
