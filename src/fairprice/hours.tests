// What the command pays her for winding a long warp, and for changing color as she winds.

import fairprice { Layout, Length, Piece, Stripe, Weaver }
import server/scenarios
import ./helpers {
  cloth, group_of, has_row, huipil, laid_out_huipil, lowest_price, no_speed_for_changes, price,
  refusal, sample_weaver, tables, without_change_speed,
}

// It has 300 threads of 520 cm.
const sash = Piece {
  width_cm: 10,
  length_cm: 400,
  warp_threads_per_cm: 30,
  weft_rows_per_cm: 5,
  warp_take_up_percent: 20,
  extra_warp_cm: 40,
  ground_color: "red",
  weft_color: "red",
}

fn timed_on(timed_warp_cm: Length?) -> Weaver { Weaver { ..sample_weaver, timed_warp_cm } }

// The huipil's threads are 153.40 cm long.
test "a report is unchanged if she timed a warp that's at least as long" with scenarios {
  example = price(huipil)
  expect has_row(example, "warping 3:36")
  expect price(huipil, timed_on(each(none, 153.40, 160, 400))) == example
}

test "a longer warp than she timed raises her wage and the prices, but not the yarn"
    with scenarios {
  barely = price(huipil, timed_on(153.39))
  expect has_row(barely, "warping 3:37")
  expect has_row(barely, "total 100:22 1656.05")
  expect has_row(barely, "lowest 1955.90 65.15 234.70 1656.05")

  longer = price(huipil, timed_on(100))
  expect has_row(longer, "warping 5:32")
  expect has_row(longer, "total 102:17 1687.68")
  expect has_row(longer, "lowest 1991.85 65.15 239.02 1687.68")
  expect has_row(longer, "wholesale 2290.63 65.15 274.87 1950.61")
  expect has_row(longer, "retail 3665.01 65.15 439.80 3160.06")
}

test "a sash pays for winding all of its long warp" with scenarios {
  untimed = price(sash, timed_on(none))
  expect has_row(untimed, "warping 0:30")
  expect has_row(untimed, "total 20:41 341.28")
  expect has_row(untimed, "lowest 415.31 24.20 49.83 341.28")

  timed = price(sash, timed_on(130))
  expect has_row(timed, "warping 2:00")
  expect has_row(timed, "total 22:11 366.03")
  expect has_row(timed, "lowest 443.44 24.20 53.21 366.03")

  expect price(sash, timed_on(130), options: "--offer 443.43")
    == refusal(1, "that would cut into the weaver's wage: the lowest price is 443.44")
  sold = price(sash, timed_on(130), options: "--offer 443.44")
  expect has_row(sold, "agreed 443.44 24.20 53.21 366.03")
}

test "a long warp's time is rounded up once, at the end" with scenarios {
  // Its 301 threads take 30.1 minutes at 130 cm, and rounding that first would give 2:04.
  expect has_row(price(Piece { ..sash, width_cm: 10.01 }, timed_on(130)), "warping 2:01")
}

test "a huipil with stripes pays her the same wage as with a layout" with scenarios {
  quote = price(huipil)
  expect has_row(quote, "color changes 0:54")
  expect has_row(quote, "total 100:21 1655.78")
  expect has_row(quote, "lowest 1955.60 65.15 234.67 1655.78")
  expect has_row(quote, "wholesale 2248.94 65.15 269.87 1913.92")
  expect has_row(quote, "retail 3598.31 65.15 431.79 3101.37")

  expect price(huipil, without_change_speed) == no_speed_for_changes
}

test "each stripe is two color changes, unless it's the ground's color" with scenarios {
  red = Stripe { color: "red", width_cm: 0.2, count: 50 }
  white = Stripe { color: "white", width_cm: 1, count: 3 }
  both = price(Piece { ..cloth(30), stripes: [red, white] })
  expect has_row(both, "color changes 2:30")
  expect lowest_price(both) == "185.05"

  plain = price(Piece { ..cloth(30), stripes: [white] }, without_change_speed)
  expect not plain.stdout.contains("color changes")
  expect lowest_price(plain) == "137.72"
}

test "it's the ground's color that takes no change, and not white or the weft's" with scenarios {
  red = Stripe { color: "red", width_cm: 2, count: 3 }
  white = Stripe { color: "white", width_cm: 1, count: 5 }
  quote = price(Piece { ..cloth(30), ground_color: "red", stripes: [red, white] })
  expect has_row(quote, "color changes 0:15")
  expect lowest_price(quote) == "143.55"
}

test "a stripe that covers the cloth is two color changes in stripes, and none in a layout"
    with scenarios {
  striped = price(Piece { ..cloth(30), stripes: [Stripe { color: "red", width_cm: 30 }] })
  expect has_row(striped, "color changes 0:03")
  expect lowest_price(striped) == "140.01"

  laid_out = price(cloth(30, Layout { whole_stripes: true, groups: [group_of([("red", 30)])] }))
  expect not laid_out.stdout.contains("color changes")
  expect lowest_price(laid_out) == "139.07"
}

test "she needs a speed for color changes only if the plan has some" with scenarios {
  plain = price(cloth(100, Layout {}), without_change_speed)
  expect tables(plain, "Panel")
    == ["white 333, total 333", "white 334, total 334", "white 333, total 333"]
  for at, width in ["33.34", "33.33", "33.33"] {
    expect has_row(plain, "Panel {at + 1}: {width} x 110.00 cm threads")
  }

  expect lowest_price(plain) == "501.55"
  expect not plain.stdout.contains("color changes")

  halves = price(cloth(60, Layout { groups: [group_of([("red", 30)])] }), without_change_speed)
  expect tables(halves, "Panel") == ["red 300, total 300", "white 300, total 300"]
  expect lowest_price(halves) == "318.66"
  expect not halves.stdout.contains("color changes")

  expect price(laid_out_huipil, without_change_speed) == no_speed_for_changes
}
