import ./piece { Layout }
import ./samples { as_pairs, group_of, laid_out, layout_of }
import ./units { Density }
import ./warp { work_out_warp }

fn drawn(layout: Layout, width: Length, limit: Length, density: Density = 10) -> (Threads, Plan) {
  warp = work_out_warp(laid_out(layout, width, density), limit)
  (warp.threads, warp.plan else panic("a layout gets a plan"))
}

fn Plan.in_words(self) -> List<Text> {
  @panels.map(panel => panel.runs.map(run => "{run.color} {run.threads}").join(", "))
}

test "a seam cuts a stripe, and neighbors of one color are one run" {
  group = group_of([("red", 1), ("red", 2), ("blue", 3), ("white", 1)])
  (threads, plan) = drawn(Layout { groups: [group] }, width: 10, limit: 5)
  expect plan.in_words() == ["red 30, blue 20", "blue 10, white 40"]
  expect plan.color_changes() == 2
  expect plan.thread_length == 125
  expect as_pairs(threads) == [("red", 30), ("blue", 30), ("white", 40)]
}

test "a center on an edge goes toward the middle, and one at the very middle goes left" {
  layout = layout_of([("red", 0.25)], mirrored: true)
  expect drawn(layout, width: 1.1, limit: 0.55).1.in_words() == ["red 2, white 4", "white 3, red 2"]

  half = layout_of([("red", 0.55)])
  expect drawn(half, width: 1.1, limit: 5).1.in_words() == ["red 6, white 5"]
}

test "a stripe across the middle gets a whole thread extra if a center is on each of its edges" {
  layout = layout_of([("red", 0.45), ("blue", 0.1)])
  expect drawn(layout, width: 1, limit: 5).1.in_words() == ["red 4, blue 2, white 4"]
}

test "a ground that gets no thread is listed, but doesn't part the stripes beside it" {
  layout = layout_of([("red", 0.98)], mirrored: true)
  (threads, plan) = drawn(layout, width: 2, limit: 5)
  expect plan.in_words() == ["red 20"]
  expect as_pairs(threads) == [("red", 20), ("white", 0)]
}

test "a panel that gets no thread has no runs, and no color changes" {
  (_, plan) = drawn(Layout {}, width: 3, limit: 1, density: 0.5)
  expect plan.in_words() == ["white 1", "", "white 1"]
  expect plan.color_changes() == 0
}

test "the most threads that can be counted are planned exactly" {
  widest = Cm.units(Int.max_value())
  layout = layout_of([("red", 0.01)], mirrored: true)
  expect drawn(layout, width: widest, limit: widest, density: 100).1.in_words()
    == ["red 1, white {Int.max_value() - 2}, red 1"]
}

// README.md gives this advice.
test "equal stripes may differ by a thread, unless every width is a whole number of threads" {
  uneven = Layout { groups: [group_of([("red", 0.8), ("blue", 0.5)], repeat: 3)] }
  expect drawn(uneven, width: 5, limit: 5, density: 24).1.in_words()
    == ["red 19, blue 12, red 19, blue 12, red 20, blue 12, white 26"]

  even = Layout { groups: [group_of([("red", 0.75), ("blue", 0.5)], repeat: 3)] }
  expect drawn(even, width: 5, limit: 5, density: 24).1.in_words()
    == ["red 18, blue 12, red 18, blue 12, red 18, blue 12, white 30"]
}

// README.md gives this warning.
test "very fine stripes can leave a color 31% from its part" {
  layout = Layout { groups: [group_of([("red", 0.06), ("white", 0.19)], repeat: 120)] }
  (threads, _) = drawn(layout, width: 30, limit: 42, density: 24)
  expect as_pairs(threads) == [("red", 120), ("white", 600)]  // Red's part is 172.8.
}

// The rest compares the plan with a model that places one thread at a time. Its widths are in
// hundredths of a centimeter, and are small so that a center often lands on an edge or a seam.

type Dye = white | red | blue
type Sliver = Int where 10 <= it <= 25
type Ground = Int where 0 <= it <= 25
type Limit = Int where 1 <= it <= 200
type Few = Int where 1 <= it <= 3

data Motif { first: (Dye, Sliver), second: (Dye, Sliver)?, repeat: Few }

// Which of these widths, laid side by side, holds the center of that thread.
fn holder(widths: [Int], thread: Int, total: Int) -> Int {
  full = widths.sum()
  center = (2 * thread + 1) * full
  var edge = 0
  for at, width in widths {
    edge += 2 * width * total
    if center < edge or (center == edge and center >= full * total) { return at }
  }

  panic("every center is inside the piece")
}

test "each thread is in the stripe and the panel that hold its center" (
  motifs: List<Motif>,
  mirrored: Bool,
  ground: Ground,
  limit: Limit,
  is_round: Bool,
) {
  var layout = Layout { mirrored }, left = List<(Str, Length)>()
  for motif in motifs.first_items(6) {
    var stripes: List<(Str, Length)> = [(motif.first.0.name, Cm.units(motif.first.1))]
    if motif.second is some((dye, width)) { stripes.push((dye.name, Cm.units(width))) }
    layout.groups.push(group_of(stripes, motif.repeat))
    for _ in 0..motif.repeat { left.extend(stripes) }
  }

  // A round width has a thread in each millimeter, which makes the most ties.
  striped = left.sum(stripe => stripe.1.units) * if mirrored { 2 } else { 1 }
  full = max(striped + ground, 1).round_up(if is_round { 10 } else { 1 })
  var across = copy left
  if full > striped { across.push(("white", Cm.units(full - striped))) }
  if mirrored { across.extend(left.reversed()) }

  panel_count = full.ceil_div(limit)
  if panel_count > 100 {
    expect drawn(layout, Cm.units(full), Cm.units(limit)) fails :too_many_panels
    return
  }

  var panel_widths = List.filled(panel_count, 0)
  for unit in 0..full { panel_widths[unit % panel_count] += 1 }

  total = full.ceil_div(10)
  var wound = List.filled(panel_count, List<Text>()), tally = Map<Text, Int>()
  for (color, _) in across { tally[color] = 0 }
  for thread in 0..total {
    (color, _) = across[holder(across.map(each => each.1.units), thread, total)]
    wound[holder(panel_widths, thread, total)].push(color)
    tally.increment(color)
  }

  (threads, plan) = drawn(layout, Cm.units(full), Cm.units(limit))
  expect as_pairs(threads) == tally.map((color, count) => (color, count))
  expect plan.panels.map(panel => panel.width.units) == panel_widths
  expect plan.panels.map(panel => panel.threads) == wound.map(colors => colors.size)
  expect plan.in_words() == wound.map(
    colors => colors.chunks_by(color => color).map(run => "{run[0]} {run.size}").join(", ")
  )

  var changes = 0
  for colors in wound {
    for i in 1..colors.size {
      if colors[i] != colors[i - 1] { changes += 1 }
    }
  }

  expect plan.color_changes() == changes
}
