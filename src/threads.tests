import ./piece { Stripe }
import ./samples { as_pairs, plain_cloth }
import ./units { Cm, PerCm }

fn striped(stripes: [Stripe]) -> Piece { Piece { ..plain_cloth(), stripes } }

test "a cloth with no stripes is all ground" {
  expect as_pairs(count(plain_cloth())) == [("white", 1600)]
}

test "stripes of one color are counted together, and the ground fills the rest" {
  piece = striped([
    Stripe { color: "red", width_cm: 2, count: 3 },
    Stripe { color: "blue", width_cm: 0.5 },
    Stripe { color: "red", width_cm: 4 },
    Stripe { color: "white", width_cm: 1 },
  ])

  expect as_pairs(count(piece)) == [("red", 200), ("blue", 10), ("white", 1390)]
}

test "stripes may fill the width, but not pass it" {
  expect as_pairs(count(striped([Stripe { color: "red", width_cm: 40, count: 2 }])))
    == [("red", 1600)]
  expect count(striped([Stripe { color: "red", width_cm: 80.01 }])) fails :stripes_too_wide

  countless = Stripe { color: "red", width_cm: 1, count: Int.max_value() }
  expect count(striped([countless])) fails :stripes_too_wide
}

test "a thread that's left over goes to the first of the colors that tie" {
  stripes = [Stripe { color: "red", width_cm: 1 }, Stripe { color: "blue", width_cm: 1 }]
  piece = Piece { ..striped(stripes), width_cm: 3, warp_threads_per_cm: 10.1 }
  expect count(piece).total == 31
  expect as_pairs(count(piece)) == [("red", 11), ("blue", 10), ("white", 10)]
}

test "threads that are left over go to the colors that lost the most in rounding" {
  // The exact parts are 20.6, 20.8, 20.2 and 1,538.4 threads.
  red = Stripe { color: "red", width_cm: 1.03 }
  blue = Stripe { color: "blue", width_cm: 1.04 }
  gold = Stripe { color: "gold", width_cm: 1.01 }
  expect as_pairs(count(striped([gold, red, blue])))
    == [("gold", 20), ("red", 21), ("blue", 21), ("white", 1538)]
  expect as_pairs(count(striped([gold]))) == [("gold", 20), ("white", 1580)]
}

test "a ground that's narrower than one thread may get none" {
  expect as_pairs(count(striped([Stripe { color: "red", width_cm: 79.99 }])))
    == [("red", 1600), ("white", 0)]
  expect as_pairs(count(striped([Stripe { color: "red", width_cm: 79.95 }])))
    == [("red", 1599), ("white", 1)]
}

test "a stripe has to be at least one thread wide" {
  expect as_pairs(count(striped([Stripe { color: "red", width_cm: 0.05 }])))
    == [("red", 1), ("white", 1599)]
  expect count(striped([Stripe { color: "red", width_cm: 0.04 }])) fails :stripe_too_thin("red")
}

test "a count that would overflow is refused" {
  piece = Piece { ..plain_cloth(), width_cm: Cm.units(Int.max_value()), warp_threads_per_cm: 101 }
  expect count(piece) fails :too_large
}

type Dye = white | red | blue | gold

// These widths are close together, so that colors often tie. They're in hundredths of a centimeter.
type Sliver = Int where 10 <= it <= 16
type Ground = Int where 0 <= it <= 16
type Dense = Int where 1000 <= it <= 6000

test "colors keep their order, and each thread goes to the first color that's owed most" (
  first: (Dye, Sliver),
  rest: List<(Dye, Sliver)>,
  ground: Ground,
  density: Dense,
) {
  var stripes = List<Stripe>(), widths = Map<Text, Int>()
  for (dye, width) in [first] + rest {
    stripes.push(Stripe { color: dye.name, width_cm: Cm.units(width) })
    widths.get_or_insert(dye.name, 0) += width
  }

  if ground > 0 { widths.get_or_insert("white", 0) += ground }
  full_width = widths.values().sum()
  total = (full_width * density).ceil_div(10_000)

  var dealt = widths.keys().map(color => (color, 0))
  var owed = widths.values().map(width => width * total)
  for _ in 0..total {
    at = owed.find(owed.max() else panic("there's a stripe")) else panic("it's one of them")
    dealt[at].1 += 1
    owed[at] -= full_width
  }

  piece = Piece {
    ..striped(stripes),
    width_cm: Cm.units(full_width),
    warp_threads_per_cm: PerCm.units(density),
  }

  expect as_pairs(count(piece)) == dealt
}
