// Works out how much yarn of each color a piece takes, and what that costs.

import ./collective { Collective }
import ./exact
import ./piece { Band, Piece, count_across, has_a_band_of, length_of_a_thread }
import ./problem { Problem }
import ./sections { sections_of }
import ./threads { ColorCount, Threads, width_of }
import ./units { Amount, Length, Money, whole }

// Lengths are in hundredths of a centimeter until they're bought.
type Stretch = Int where it >= 0

const meter = 100 * 100

pub data Purchase { color: Text, meters: Int, cost: Amount }

// There's one purchase for each color: the warp's first, then the weft's, and then the bands'.
pub data Yarn { purchases: List<Purchase>, cost: Amount }

spec fn warp_length_of(color: Str, counts: [ColorCount], piece: Piece) -> Int {
  counts.sum(each => if each.color == color { length_of_a_thread(piece) * each.threads } else { 0 })
}

// One strand across the piece, in each row of that much cloth.
spec fn length_of_rows(distance: Length, piece: Piece) -> Int {
  piece.width_cm.units * (distance.units * piece.weft_rows_per_cm.units).ceil_div(10_000)
}

spec fn length_per_color(band: Band, piece: Piece) -> Int {
  if_solid = length_of_rows(band.length_cm, piece) * band.count * band.strands
  (if_solid * band.coverage_percent.units).ceil_div(10_000).ceil_div(band.colors.size)
}

spec fn band_length_of(color: Str, bands: [Band], piece: Piece) -> Int {
  bands.sum(band => band.colors.count(other => other == color) * length_per_color(band, piece))
}

// How much of a color is in the warp, the weft and the bands, before waste.
spec fn length_of(color: Str, piece: Piece, threads: Threads) -> Int {
  weft = if color == piece.weft_color { length_of_rows(piece.length_cm, piece) } else { 0 }
  warp_length_of(color, threads.by_color, piece) + weft + band_length_of(color, piece.bands, piece)
}

// Whether this buys that length and its waste at the collective's price, to the meter and centavo.
spec fn pays_for(purchase: Purchase, length: Int, collective: Collective) -> Bool {
  listed = collective.yarns.get(purchase.color) else return false
  with_waste = length * (10_000 + collective.yarn_waste_percent.units)
  purchase.meters == with_waste.ceil_div(10_000 * 100 * 100)
    and purchase.cost.units == (purchase.meters * listed.price.units).ceil_div(listed.meters)
}

// Whether the cost pays, just once, for all of each color that the piece uses.
pub spec fn covers_the_yarn(
  yarn: Yarn,
  piece: Piece,
  threads: Threads,
  collective: Collective,
) -> Bool {
  bought = yarn.purchases
  yarn.cost.units == bought.sum(each => each.cost.units)
    and (every color: Text {
      if length_of(color, piece, threads) > 0 {
        any each in bought { each.color == color }
      }
    })
    and (every i, each in bought {
      every j in 0..i { bought[j].color != each.color }
    })
    and every each in bought {
      pays_for(each, length_of(each.color, piece, threads), collective)
    }
}

spec fn is_used(color: Str, piece: Piece, threads: Threads) -> Bool {
  color == piece.weft_color
    or has_a_band_of(color, piece)
    or any each in threads.by_color { each.color == color }
}

spec fn is_in_the_warp(color: Str, piece: Piece) -> Bool {
  layout = piece.layout else return width_of(color, piece) > 0
  any section in sections_of(layout, piece) { section.color.value == color }
}

// Whether the piece's colors really have this problem.
pub spec fn has_problem(piece: Piece, collective: Collective, problem: Problem) -> Bool {
  :unknown_color(color) = problem else return false
  is_in_the_cloth =
    color == piece.weft_color or is_in_the_warp(color, piece) or has_a_band_of(color, piece)
  is_in_the_cloth and not collective.yarns.has(color)
}

pub fn estimate(piece: Piece, threads: Threads, collective: Collective) -> Yarn {
  claim if succeeds { covers_the_yarn(result, piece, threads, collective) }
  claim if fails Problem(problem) {
    problem is :too_large
      or (problem is :unknown_color(color)
        and is_used(color, piece, threads)
        and not collective.yarns.has(color))
  }

  var purchases = List<Purchase>(), cost: Amount = 0
  for color, length in lengths_by_color(piece, threads) {
    purchase = buy(color, length, collective)
    cost = cost.checked_add(purchase.cost) else fail Problem.too_large
    purchases.push(purchase)
  }

  Yarn { purchases, cost }
}

// The piece pays for the meters that it uses, and not for whole skeins.
fn buy(color: Str, length: Stretch, collective: Collective) -> Purchase {
  claim if succeeds {
    result.color == color and pays_for(result, length, collective)
  }

  listed = collective.yarns.get(color) else fail Problem.unknown_color(color)
  meters = exact.increase(length, collective.yarn_waste_percent).ceil_div(meter)
  cost = Money.units(exact.scale_up(meters, listed.price.units, listed.meters))
  Purchase { color, meters, cost }
}

fn lengths_by_color(piece: Piece, threads: Threads) -> Map<Text, Stretch> {
  claim succeeds or fails :too_large
  claim if succeeds {
    every color, _ in result { is_used(color, piece, threads) }
  }

  claim if succeeds {
    every color: Text {
      (result.get(color) else 0) == length_of(color, piece, threads)
    }
  }

  var lengths = Map<Text, Stretch>()
  thread_length = piece.thread_length()
  for at, each in threads.by_color {
    invariant every color: Text {
      (lengths.get(color) else 0) == warp_length_of(color, threads.by_color[..at], piece)
    }

    add_length(edit lengths, each.color, exact.multiply(thread_length, each.threads))
  }

  // A row crosses each panel once, and together the panels are as wide as the piece.
  rows = count_across(piece.length_cm, piece.weft_rows_per_cm)
  add_length(edit lengths, piece.weft_color, exact.multiply(piece.width_cm.units, rows))

  spec plain = lengths
  for at, band in piece.bands {
    invariant every color: Text {
      (lengths.get(color) else 0)
        == (plain.get(color) else 0) + band_length_of(color, piece.bands[..at], piece)
    }

    add_band(edit lengths, band, piece)
  }

  lengths
}

fn add_band(edit lengths: Map<Text, Stretch>, band: Band, piece: Piece) {
  claim succeeds or fails :too_large
  claim every color, _ in lengths {
    (old lengths).has(color) or any each in band.colors { each == color }
  }

  claim if succeeds {
    every color: Text {
      (lengths.get(color) else 0)
        == ((old lengths).get(color) else 0)
          + band.colors.count(other => other == color) * length_per_color(band, piece)
    }
  }

  per_color = pattern_length(band, piece).ceil_div(band.colors.size)
  prove per_color == length_per_color(band, piece)
  for at, each in band.colors {
    invariant every color: Text {
      (lengths.get(color) else 0)
        == ((old lengths).get(color) else 0)
          + band.colors[..at].count(other => other == color) * per_color
    }

    add_length(edit lengths, each, per_color)
  }
}

fn pattern_length(band: Band, piece: Piece) -> Stretch {
  rows = exact.multiply(count_across(band.length_cm, piece.weft_rows_per_cm), band.count)
  if_solid = exact.multiply(piece.width_cm.units, exact.multiply(rows, band.strands))
  exact.scale_up(if_solid, band.coverage_percent.units, whole)
}

fn add_length(edit lengths: Map<Text, Stretch>, color: Str, length: Stretch) {
  edit total = lengths.get_or_insert(color, 0)
  total = exact.add(total, length)
}

// However little of a color is used, its length is never rounded away.
pub proof fn every_use_takes_yarn(color: Str, piece: Piece, threads: Threads) {
  require color == piece.weft_color
    or threads.by_color.any(each => each.color == color and each.threads >= 1)
    or has_a_band_of(color, piece)

  claim length_of(color, piece, threads) > 0

  prove every band in piece.bands { length_per_color(band, piece) > 0 }
}
