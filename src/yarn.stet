// Works out how much yarn of each color a piece takes, and what that costs.

import ./collective { Collective }
import ./exact
import ./piece { Band, Piece, count_across }
import ./problem { Problem }
import ./threads { Threads }
import ./units { Amount, Money, whole }

// Lengths are in hundredths of a centimeter until they're bought.
type Stretch = Int where it >= 0

const meter = 100 * 100

pub data Purchase { color: Text, meters: Int, cost: Amount }

// There's one purchase for each color: the warp's first, then the weft's, and then the bands'.
pub data Yarn { purchases: List<Purchase>, cost: Amount }

spec fn is_paid_for(purchase: Purchase, collective: Collective) -> Bool {
  listed = collective.yarns.get(purchase.color) else return false
  purchase.cost.units * listed.meters >= purchase.meters * listed.price.units
}

// Whether the cost pays for every meter that's listed, at the collective's prices.
pub spec fn covers_the_yarn(yarn: Yarn, collective: Collective) -> Bool {
  yarn.cost.units == yarn.purchases.sum(purchase => purchase.cost.units)
    and every purchase in yarn.purchases { is_paid_for(purchase, collective) }
}

pub fn estimate(piece: Piece, threads: Threads, collective: Collective) -> Yarn {
  claim if succeeds { covers_the_yarn(result, collective) }

  var purchases = List<Purchase>(), cost: Amount = 0
  for color, length in lengths_by_color(piece, threads) {
    purchase = buy(color, length, collective)
    cost = cost.checked_add(purchase.cost) else fail Problem.too_large
    purchases.push(purchase)
  }

  Yarn { purchases, cost }
}

// The piece pays for the meters that it uses, and not for whole skeins.
fn buy(color: Str, length: Stretch, collective: Collective) -> Purchase {
  claim if succeeds { is_paid_for(result, collective) }

  listed = collective.yarns.get(color) else fail Problem.unknown_color(color)
  meters = exact.increase(length, collective.yarn_waste_percent).ceil_div(meter)
  cost = Money.units(exact.scale_up(meters, listed.price.units, listed.meters))
  Purchase { color, meters, cost }
}

fn lengths_by_color(piece: Piece, threads: Threads) -> Map<Text, Stretch> {
  var lengths = Map<Text, Stretch>()
  woven = exact.increase(piece.length_cm.units, piece.warp_take_up_percent)
  thread_length = exact.add(woven, piece.extra_warp_cm.units)
  for each in threads.by_color {
    add_length(edit lengths, each.color, exact.multiply(thread_length, each.threads))
  }

  // A row crosses each panel once, and together the panels are as wide as the piece.
  rows = count_across(piece.length_cm, piece.weft_rows_per_cm)
  add_length(edit lengths, piece.weft_color, exact.multiply(piece.width_cm.units, rows))

  for band in piece.bands {
    per_color = pattern_length(band, piece).ceil_div(band.colors.size)
    for color in band.colors { add_length(edit lengths, color, per_color) }
  }

  lengths
}

fn pattern_length(band: Band, piece: Piece) -> Stretch {
  rows = exact.multiply(count_across(band.length_cm, piece.weft_rows_per_cm), band.count)
  if_solid = exact.multiply(piece.width_cm.units, exact.multiply(rows, band.strands))
  exact.scale_up(if_solid, band.coverage_percent.units, whole)
}

fn add_length(edit lengths: Map<Text, Stretch>, color: Str, length: Stretch) {
  edit total = lengths.get_or_insert(color, 0)
  total = exact.add(total, length)
}
