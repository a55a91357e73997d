// Which pieces the command refuses once it has read them, and what it says of each.

import fairprice { Collective, Piece, Weaver }
import server/scenarios { CommandResult }
import ./helpers {
  borders, cloth, has_row, huipil, laid_out_file, laid_out_huipil, lowest_price,
  no_speed_for_changes, price, price_files, refusal, sample_collective, sample_weaver, tables,
}

const stripes_too_wide = refusal(2, "the stripes add up to more than the piece's width")
const bands_too_long = refusal(2, "the bands add up to more than the piece's length")
const no_speed_for_birds = refusal(2, `the weaver has no speed for the pattern "birds"`)

fn no_price_for(color: Str) -> CommandResult {
  refusal(2, "the collective has no price for the yarn \"{color}\"")
}

fn weaver_without_birds() -> Weaver {
  var weaver = copy sample_weaver
  weaver.pattern_cm2_per_hour.retain((pattern, _) => pattern != "birds")
  weaver
}

fn collective_without_gold() -> Collective {
  var collective = copy sample_collective
  collective.yarns.retain((color, _) => color != "gold")
  collective
}

test "a piece that can't be priced says why" with scenarios {
  expect price(Piece { ..huipil, width_cm: 27.59 }) == stripes_too_wide
  expect price(Piece { ..huipil, length_cm: 33.99 }) == bands_too_long
  expect price(Piece { ..huipil, length_cm: 90_000_000_000_000_000 })
    == refusal(2, "the numbers are too large to price exactly")

  var too_fine = copy huipil
  too_fine.stripes[1].width_cm = 0.04
  expect price(too_fine) == refusal(2, `a stripe of "añil" is narrower than one thread`)

  expect price(huipil, weaver_without_birds()) == no_speed_for_birds
  expect price(huipil, collective: collective_without_gold()) == no_price_for("gold")
}

test "as each of a piece's mistakes is put right, the refusal names the next" with scenarios {
  var piece = Piece { ..huipil, width_cm: 20, length_cm: 30 }
  var weaver = Weaver { ..weaver_without_birds(), color_changes_per_hour: none }
  expect price(piece, weaver, collective_without_gold()) == stripes_too_wide

  piece.width_cm = huipil.width_cm
  expect price(piece, weaver, collective_without_gold()) == no_price_for("gold")
  expect price(piece, weaver, sample_collective) == bands_too_long

  piece.length_cm = huipil.length_cm
  expect price(piece, weaver) == no_speed_for_changes

  weaver.color_changes_per_hour = sample_weaver.color_changes_per_hour
  expect price(piece, weaver) == no_speed_for_birds
}

test "a color's name has to match exactly, even in how its ñ is stored" with scenarios {
  color = each("Añil", "an\u{303}il")
  var piece = copy huipil
  piece.stripes[1].color = color
  expect price(piece) == no_price_for(color)
}

test "donated yarn may be priced at 0, and leaves her wage as it was" with scenarios {
  var collective = copy sample_collective
  collective.yarns["white"].price = 0
  quote = price(huipil, collective: collective)
  expect has_row(quote, "total 32.37")
  expect has_row(quote, "total 100:21 1655.78")
  expect lowest_price(quote) == "1918.35"
}

test "a layout can't come with stripes, unless their list is empty" with scenarios {
  expect price(Piece { ..laid_out_huipil, stripes: huipil.stripes })
    == refusal(2, "give a layout or stripes, and not both")
  expect price_files(laid_out_file.replace(`"bands"`, `"stripes": [], "bands"`))
    == price_files(laid_out_file)
}

test "a layout that can't be priced says why" with scenarios {
  expect price(cloth(10.49, borders())) == stripes_too_wide
  expect tables(price(cloth(10.50, borders())), "Warp") == ["red 44, gold 20, añil 41, total 105"]
  expect price(cloth(50.1, borders())).exit_code == 0

  var too_fine = borders(), unpriced = borders(), endless = borders()
  too_fine.groups[1].stripes[0].width_cm = 0.09
  expect price(cloth(50.1, too_fine))
    == refusal(2, `a stripe of "gold" is narrower than one thread`)

  unpriced.groups[1].stripes[0].color = "silver"
  expect price(cloth(50.1, unpriced)) == no_price_for("silver")

  endless.groups[1].repeat = 1_000_000_000_000
  expect price(cloth(50.1, endless)) == refusal(2, "the layout has more than 10,000 stripes in all")
}
