// Where the command puts the seams of a layout that sets `whole_stripes`.

import fairprice { Layout, Length, Piece, Weaver }
import server/scenarios { CommandResult }
import ./helpers {
  cloth, group_of, has_row, laid_out_huipil, lowest_price, motif, no_speed_for_changes, price,
  refusal, tables, with_limit, without_change_speed,
}

const whole_huipil = with_whole_stripes(laid_out_huipil, true)
const red_is_too_wide = refusal(2, `a stripe of "red" is wider than the weaver's limit for a panel`)

fn with_whole_stripes(piece: Piece, whole_stripes: Bool) -> Piece {
  layout = piece.layout else panic("the piece has a layout")
  Piece { ..piece, layout: Layout { ..layout, whole_stripes } }
}

fn whole_cloth(width: Length, stripes: [(Str, Length)], mirrored: Bool = false) -> Piece {
  cloth(width, Layout { whole_stripes: true, mirrored, groups: [group_of(stripes)] })
}

// The widths that head the plan's tables, from left to right.
fn planned_widths(outcome: CommandResult) -> List<Text> {
  outcome.stdout.lines()
    .filter(line => line.starts_with("Panel "))
    .map(line => Text(line.words().list()[2]))
}

test "whole_stripes changes nothing if the seams are in the ground" with scenarios {
  expect price(whole_huipil) == price(laid_out_huipil)
}

test "a huipil's seams move out of its red stripes, and its prices follow" with scenarios {
  quote = price(whole_huipil, with_limit(25))
  expect planned_widths(quote) == ["24.00", "21.00", "21.00", "24.00"]
  expect tables(quote, "Panels") == ["24.00 cm wide 2, 21.00 cm wide 2"]
  expect tables(quote, "Panel") == [
    "white 101, {motif}, white 202, añil 19, white 24, red 72, total 576",
    "white 24, añil 19, white 202, {motif}, white 101, total 504",
    "white 101, {motif}, white 202, añil 19, white 24, total 504",
    "red 72, white 24, añil 19, white 202, {motif}, white 101, total 576",
  ]
  expect has_row(quote, "total 65.07")
  expect has_row(quote, "color changes 0:51")
  expect lowest_price(quote) == "2223.63"
  expect quote.stdout.contains("  wholesale  2557.18 ")
  expect quote.stdout.contains("  retail     4091.49 ")

  cut = price(laid_out_huipil, with_limit(25))
  expect tables(cut, "Panels") == ["22.50 cm wide 4"]
  expect lowest_price(cut) == "2224.56"
  for title in ["Warp", "Yarn"] { expect tables(cut, title) == tables(quote, title) }
}

test "the Panels table is widest first, and the plan is from left to right" with scenarios {
  two = price(whole_cloth(60, [("white", 28), ("red", 5)]))
  expect planned_widths(two) == ["28.00", "32.00"]
  expect tables(two, "Panel") == ["white 280, total 280", "red 50, white 270, total 320"]
  expect tables(two, "Panels") == ["32.00 cm wide 1, 28.00 cm wide 1"]
  expect lowest_price(two) == "318.18"

  three = price(whole_cloth(100, [("white", 32), ("añil", 2)]))
  expect planned_widths(three) == ["34.00", "32.67", "33.33"]
  expect tables(three, "Panel")
    == ["white 320, añil 20, total 340", "white 327, total 327", "white 333, total 333"]
  expect tables(three, "Panels") == ["34.00 cm wide 1, 33.33 cm wide 1, 32.67 cm wide 1"]
  expect lowest_price(three) == "502.60"
}

test "a stripe's last thread joins the rest of it" with scenarios {
  piece = whole_cloth(60, [("white", 28), ("red", 2.05)])
  quote = price(piece)
  expect planned_widths(quote) == ["30.05", "29.95"]
  expect tables(quote, "Panel") == ["white 280, red 21, total 301", "white 299, total 299"]
  expect lowest_price(quote) == "318.04"
  expect tables(price(with_whole_stripes(piece, false)), "Panel")[1]
    == "red 1, white 299, total 300"
}

test "a seam between two stripes moves only if they're one color" with scenarios {
  alike = price(whole_cloth(60, [("white", 27), ("red", 3)], mirrored: true))
  expect planned_widths(alike) == ["27.00", "33.00"]
  expect tables(alike, "Panel") == ["white 270, total 270", "red 60, white 270, total 330"]
  expect lowest_price(alike) == "318.22"

  unlike = price(whole_cloth(60, [("white", 27), ("red", 3), ("añil", 3)]))
  expect planned_widths(unlike) == ["30.00", "30.00"]
  expect lowest_price(unlike) == "319.03"
}

test "a middle ground parts the stripes beside it only if it gets a thread" with scenarios {
  joined = price(whole_cloth(60, [("white", 27), ("red", 2.98)], mirrored: true))
  expect tables(joined, "Panel") == ["white 270, total 270", "red 60, white 270, total 330"]
  expect planned_widths(joined) == ["27.00", "33.00"]
  expect lowest_price(joined) == "318.22"

  parted = price(whole_cloth(60, [("white", 27), ("red", 2.95)], mirrored: true))
  expect planned_widths(parted) == ["30.00", "30.00"]
  expect lowest_price(parted) == "319.46"
}

test "a middle ground with no thread counts toward the width of the stripe around it"
    with scenarios {
  fitting = price(whole_cloth(60, [("white", 9), ("red", 20.98)], mirrored: true))
  expect planned_widths(fitting) == ["9.00", "42.00", "9.00"]
  expect tables(fitting, "Panel")[1] == "red 420, total 420"
  expect lowest_price(fitting) == "483.60"

  expect price(whole_cloth(60, [("white", 8.99), ("red", 20.99)], mirrored: true))
    == red_is_too_wide

  parted = price(whole_cloth(60, [("white", 8.99), ("red", 20.95)], mirrored: true))
  expect planned_widths(parted) == ["30.00", "30.00"]
  expect tables(parted, "Panel")
    == ["white 90, red 209, white 1, total 300", "white 1, red 209, white 90, total 300"]
  expect lowest_price(parted) == "321.08"
}

test "it's the ground's color that a seam may cut, and not white or the weft's" with scenarios {
  quote = price(Piece { ..whole_cloth(60, [("red", 28), ("white", 5)]), ground_color: "red" })
  expect planned_widths(quote) == ["28.00", "32.00"]
  expect tables(quote, "Panel") == ["red 280, total 280", "white 50, red 270, total 320"]
  expect lowest_price(quote) == "320.44"
}

test "she needs no speed for a color change that a moved seam takes away" with scenarios {
  piece = whole_cloth(60, [("red", 31)])
  quote = price(piece, without_change_speed)
  expect tables(quote, "Panel") == ["red 310, total 310", "white 290, total 290"]
  expect not quote.stdout.contains("color changes")
  expect lowest_price(quote) == "318.72"
  expect price(with_whole_stripes(piece, false), without_change_speed) == no_speed_for_changes
}

test "a huipil gets a fifth panel only if four can't keep its stripes whole" with scenarios {
  four = price(whole_huipil, with_limit(24))
  expect planned_widths(four) == ["24.00", "21.00", "21.00", "24.00"]
  expect lowest_price(four) == "2223.63"

  five = price(whole_huipil, with_limit(23))
  expect tables(five, "Panels") == ["18.00 cm wide 5"]
  expect lowest_price(five) == "2492.69"
}

test "a fifth panel and a long warp are both paid for, in every price and sale" with scenarios {
  weaver = Weaver { ..with_limit(23), timed_warp_cm: 100 }
  quote = price(whole_huipil, weaver)
  expect tables(quote, "Panels") == ["18.00 cm wide 5"]
  for row in ["warping 5:32", "color changes 0:51", "joining 11:34"] { expect has_row(quote, row) }
  expect has_row(quote, "lowest 2528.94 65.07 303.47 2160.40")
  expect has_row(quote, "wholesale 2908.29 65.07 348.99 2494.23")
  expect has_row(quote, "retail 4653.27 65.07 558.39 4029.81")

  discounted = price(whole_huipil, weaver, options: "--discount 13.04 --wholesale")
  expect has_row(discounted, "agreed 2529.05 65.07 303.48 2160.50")

  above_retail = price(whole_huipil, weaver, options: "--offer 5000")
  expect has_row(above_retail, "agreed 5000.00 65.07 600.00 4334.93")
}

test "seams are placed afresh if moving them to their stripes' edges doesn't fit" with scenarios {
  shifted = price(whole_cloth(120, [("white", 37), ("red", 6)]))
  expect planned_widths(shifted) == ["37.00", "41.50", "41.50"]
  expect lowest_price(shifted) == "512.39"

  tight = price(whole_cloth(122, [("white", 79), ("red", 5)]))
  expect planned_widths(tight) == ["42.00", "42.00", "38.00"]
  expect lowest_price(tight) == "513.35"

  added = price(whole_cloth(84, [("white", 26), ("añil", 4), ("white", 10), ("red", 5)]))
  expect planned_widths(added) == ["26.00", "29.00", "29.00"]
  expect lowest_price(added) == "496.23"

  expect planned_widths(price(whole_cloth(83.99, [("white", 40), ("red", 5)])))
    == ["28.00", "28.00", "27.99"]
  expect planned_widths(price(whole_cloth(84, [("white", 41), ("red", 2)])))
    == ["28.00", "28.00", "28.00"]
}

test "a piece lacks room only for a stripe that's too wide, or else past 100 panels"
    with scenarios {
  expect price(whole_cloth(100, [("white", 25), ("red", 42.01)])) == red_is_too_wide
  expect planned_widths(price(whole_cloth(100, [("white", 25), ("red", 42)])))
    == ["25.00", "42.00", "33.00"]
  expect price(whole_cloth(4200, [("white", 40), ("red", 5)]))
    == refusal(2, "the layout takes more than 100 panels")
  expect price(whole_cloth(60, [("red", 43)])) == red_is_too_wide
  expect price(whole_cloth(4200.01, [("red", 42.01)])) == red_is_too_wide
}
