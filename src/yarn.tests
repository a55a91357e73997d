import ./collective { YarnPrice }
import ./piece { Stripe }
import ./samples { plain_cloth, sample_collective }
import ./threads

fn yarn_for(piece: Piece, collective: Collective = sample_collective()) -> Yarn {
  estimate(piece, threads.count(piece), collective)
}

test "a plain cloth takes its warp, with take-up, and its weft" {
  // 1,600 threads of 1.25 m, and 600 rows of 0.8 m.
  expect yarn_for(plain_cloth())
    == Yarn { purchases: [Purchase { color: "white", meters: 2480, cost: 24.80 }], cost: 24.80 }
}

test "extra warp is added to each thread, and waste to all of the yarn" {
  piece = Piece { ..plain_cloth(), extra_warp_cm: 25 }
  expect yarn_for(piece).purchases[0].meters == 2880
  expect yarn_for(piece, Collective { ..sample_collective(), yarn_waste_percent: 10 }).cost == 31.68
}

test "a color's stripes and bands are bought together, and its cost is rounded up" {
  // The bands have 120 rows of 0.8 m, half covered by two strands, which is 48 m of each color.
  band = Band {
    pattern: "birds",
    colors: ["red", "blue"],
    length_cm: 10,
    count: 2,
    strands: 2,
    coverage_percent: 50,
  }

  stripe = Stripe { color: "blue", width_cm: 4 }
  yarn = yarn_for(Piece { ..plain_cloth(), stripes: [stripe], bands: [band] })
  expect yarn.purchases == [
    Purchase { color: "blue", meters: 148, cost: 4.94 },
    Purchase { color: "white", meters: 2380, cost: 23.80 },
    Purchase { color: "red", meters: 48, cost: 0.96 },
  ]

  expect yarn.cost == 29.70
}

test "the smallest speck of a color is paid for as a meter" {
  speck = Band {
    pattern: "birds",
    colors: ["red", "blue"],
    length_cm: 0.01,
    coverage_percent: 0.01,
  }

  expect yarn_for(Piece { ..plain_cloth(), bands: [speck] }).purchases[1..] == [
    Purchase { color: "red", meters: 1, cost: 0.02 },
    Purchase { color: "blue", meters: 1, cost: 0.04 },
  ]
}

test "a ground that gets no thread costs nothing, and needs a price unless the stripes cover it" {
  sliver = Piece { ..plain_cloth(), stripes: [Stripe { color: "red", width_cm: 79.99 }] }
  expect yarn_for(Piece { ..sliver, ground_color: "blue" }).purchases[1]
    == Purchase { color: "blue", meters: 0, cost: 0 }
  expect yarn_for(Piece { ..sliver, ground_color: "gold" }) fails :unknown_color("gold")

  covered = Piece {
    ..sliver,
    ground_color: "gold",
    stripes: [Stripe { color: "red", width_cm: 80 }],
  }

  expect yarn_for(covered).purchases.map(each => each.color) == ["red", "white"]
}

test "a color with no price is refused, wherever it's used" {
  stripe = Stripe { color: "gold", width_cm: 1 }
  band = Band { pattern: "birds", colors: ["red", "gold"], length_cm: 1 }
  piece = each(
    Piece { ..plain_cloth(), ground_color: "gold" },
    Piece { ..plain_cloth(), weft_color: "gold" },
    Piece { ..plain_cloth(), stripes: [stripe] },
    Piece { ..plain_cloth(), bands: [band] },
  )

  expect yarn_for(piece) fails :unknown_color("gold")
}

test "costs that each fit, but whose total would overflow, are refused" {
  // There are 2,000 m of white and 480 m of red, so each color takes one skein.
  price = Money.units(Int.max_value() / 2 + 1)
  var collective = sample_collective()
  collective.yarns["white"] = YarnPrice { meters: 2000, price }
  piece = Piece { ..plain_cloth(), weft_color: "red" }
  expect yarn_for(piece, collective).cost == price + 9.60

  collective.yarns["red"] = YarnPrice { meters: 480, price }
  expect yarn_for(piece, collective) fails :too_large
}
