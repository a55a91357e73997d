import ./samples { laid_out, layout_of, sections_as_woven }
import ./units { Cm }

// The ground is white.
fn widths_for(stripes: [(Str, Length)], width: Length, limit: Length) -> List<Length> {
  piece = laid_out(layout_of(stripes), width, density: 100)
  panel_widths(sections_as_woven(piece), piece, limit)
}

test "a seam may move until a panel is just at her limit" {
  expect widths_for([("white", 28), ("red", 5)], width: 60, limit: 32) == [28, 32]
  expect widths_for([("white", 28), ("red", 5)], width: 60, limit: 31.99) == [20, 20, 20]
}

test "a stripe that's wider than her limit can't be kept whole, unless it's the ground's color" {
  expect widths_for([("red", 42.01)], width: 60, limit: 42) fails :stripe_wider_than_limit("red")
  expect widths_for([("red", 60)], width: 60, limit: 42) fails :stripe_wider_than_limit("red")
  expect widths_for([("white", 60)], width: 60, limit: 42) == [30, 30]
  expect widths_for([("red", 42)], width: 42, limit: 42) == [42]
}

test "the leftmost stripe that's too wide is named, and neighbors of one color are one stripe" {
  stripes: [(Str, Length)] = [("red", 42), ("blue", 21), ("blue", 22), ("red", 50)]
  expect widths_for(stripes, width: 150, limit: 42) fails :stripe_wider_than_limit("blue")
}

test "if two seams can't both have their nearer edges, the left one chooses first" {
  stripes: [(Str, Length)] = [("white", 26), ("red", 9), ("white", 20), ("red", 9)]
  expect widths_for(stripes, width: 90, limit: 38) == [26, 38, 26]
  expect widths_for(stripes, width: 90, limit: 37.99) == [26, 29, 35]
}

test "a seam takes its farther edge if the nearer would leave a later seam nowhere to go" {
  expect widths_for([("white", 26), ("red", 9), ("white", 15), ("red", 14)], width: 90, limit: 37)
    == [35, 29, 26]
}

test "two seams in one stripe go to its two edges" {
  expect widths_for([("white", 29), ("red", 40)], width: 90, limit: 42) == [29, 40, 21]
}

test "a seam that cuts no stripe moves only if that's needed to make room" {
  expect widths_for([("white", 37), ("red", 6)], width: 120, limit: 43) == [43, 37, 40]
  expect widths_for([("white", 37), ("red", 6)], width: 120, limit: 42) == [37, 41.5, 41.5]
}

// README.md gives this warning.
test "a panel has no least width" {
  expect widths_for([("white", 1), ("red", 41), ("white", 1)], width: 43, limit: 42) == [1, 42]
}

test "a seam moves in the widest piece" {
  half = Int.max_value() / 2
  wider = Cm.units(half + 9)
  expect widths_for([("red", wider)], width: Cm.units(Int.max_value()), limit: wider)
    == [wider, Cm.units(half - 8)]
}

// The rest compares that with a model, which paints the cloth a hundredth of a centimeter at a time
// and tries every choice of edges, and then every place for each seam.

type Dye = white | red | blue
type Sliver = Int where 1 <= it <= 9

// Where a seam may go, best first.
fn places_for(seam: Int, cloth: [Dye]) -> List<Int> {
  dye = cloth[seam]
  if dye is :white or cloth[seam - 1] != dye { return [seam] }

  var left = seam, right = seam
  while left > 0 and cloth[left - 1] == dye { left -= 1 }
  while right < cloth.size and cloth[right] == dye { right += 1 }
  [left, right].sorted_by(edge => ((edge - seam).abs(), (2 * edge - cloth.size).abs(), edge))
}

fn modeled_move(cloth: [Dye], limit: Int) -> List<Int>? {
  var even = List.filled(cloth.size.ceil_div(limit), 0)
  for unit in 0..cloth.size { even[unit % even.size] += 1 }

  var ways: List<List<Int>> = [[]]
  for at in 1..even.size {
    places = places_for(even[..at].sum(), cloth)
    ways = ways.flat_map(widths => places.map(seam => widths + [seam - widths.sum()]))
  }

  ways
    .map(widths => widths + [cloth.size - widths.sum()])
    .first_where(widths => widths.all(width => 0 < width <= limit))
}

fn modeled_afresh(cloth: [Dye], limit: Int) -> List<Int> {
  // By place, the fewest panels from there to the right edge. A place inside a stripe has no entry.
  var fewest = Map.of_pairs([(cloth.size, 0)])
  for place in reverse 0..cloth.size {
    if place > 0 and places_for(place, cloth) != [place] { continue }
    counts = List.filled_by(limit, i => place + i + 1).filter_map(next => fewest.get(next))
    fewest[place] = 1 + (counts.min() else panic("no stripe is wider than the limit"))
  }

  var widths = List<Int>()
  for remaining in reverse 1..=fewest[0] {
    from = widths.sum()
    share = (cloth.size - from).ceil_div(remaining)
    fitting = List
      .filled_by(limit, i => i + 1)
      .filter(width => fewest.get(from + width) is some(count) and count < remaining)
    widths.push(fitting.sorted_by(width => ((width - share).abs(), width))[0])
  }

  widths
}

test "the seams go where the model puts them, at each limit down to a sixth of the width" (
  first: (Dye, Sliver),
  rest: List<(Dye, Sliver)>,
  ground: Sliver?,
) {
  var stripes = List<(Str, Length)>(), cloth = List<Dye>()
  for (dye, width) in [first] + rest.first_items(20) {
    stripes.push((dye.name, Cm.units(width)))
    cloth.grow_by(width, dye)
  }

  cloth.grow_by(ground else 0, :white)
  full = Cm.units(cloth.size)
  runs = cloth.chunks_by(dye => dye).list()
  for limit in cloth.size.ceil_div(6)..=cloth.size {
    if runs.first_where(run => run[0] != :white and run.size > limit) is some(wide) {
      expect widths_for(stripes, full, Cm.units(limit)) fails :stripe_wider_than_limit(color)
        and color == wide[0].name
    } else {
      widths = modeled_move(cloth, limit) else modeled_afresh(cloth, limit)
      expect widths_for(stripes, full, Cm.units(limit)).map(width => width.units) == widths
    }
  }
}
