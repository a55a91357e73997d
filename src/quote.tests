import ./collective { YarnPrice }
import ./piece { Band, Layout, Stripe }
import ./samples { laid_out, layout_of, plain_cloth, sample_collective, sample_weaver }
import ./units { Cm, Money, PerCm, PerHour, Percent, Speed }

test "a cloth with a band of birds, priced by hand" {
  band = Band { pattern: "birds", colors: ["red"], length_cm: 10 }
  quote = Quote.new(Piece { ..plain_cloth(), bands: [band] }, sample_weaver(), sample_collective())
  expect quote.panels.count == 2
  expect quote.threads.total == 1600
  expect quote.yarn.cost == 25.76  // 2,480 m of white and 48 m of red
  expect quote.minutes == 39 * 60  // 2 to warp, 3 to set up, 12 to weave, 20 of birds and 2 to join
  expect quote.prices.wage == 780
  expect quote.prices.lowest == 1007.19
  expect quote.prices.wholesale == 1258.99
  expect quote.prices.retail == 2517.98
}

test "a layout's colors need prices, and so does its ground unless the stripes cover it" {
  weaver = sample_weaver()
  var piece = laid_out(layout_of([("gold", 1)]))
  expect Quote.new(piece, weaver, sample_collective()) fails :unknown_color("gold")

  piece.ground_color = "gold"
  piece.layout = layout_of([("red", 79.99)])
  expect Quote.new(piece, weaver, sample_collective()) fails :unknown_color("gold")

  piece.layout = layout_of([("red", 80)])
  expect Quote.new(piece, weaver, sample_collective()).yarn.purchases.map(each => each.color)
    == ["red", "white"]
}

test "a cloth of 10 m by 100 m, all pattern, at a huge rate and share, isn't too large" {
  band = Band { pattern: "birds", colors: ["red"], length_cm: 10_000, strands: 12 }
  piece = Piece {
    ..plain_cloth(),
    width_cm: 1000,
    length_cm: 10_000,
    warp_threads_per_cm: 100,
    weft_rows_per_cm: 100,
    bands: [band],
  }

  collective = Collective { ..sample_collective(), hourly_rate: 100_000, share_percent: 99 }
  quote = Quote.new(piece, sample_weaver(), collective)
  expect quote.yarn.cost == 2_625_000  // 22,500 km of white and 120,000 km of red
  expect quote.minutes == 7500 + 23 * 90 + 23 * 600_000 + 15_000_000 + 22 * 12_000
  expect quote.prices.sell_at(quote.prices.lowest).weaver == 48_455_950_000
}

test "a piece isn't too large even if every figure is far beyond a real one, all at once" {
  band = Band {
    pattern: "birds",
    colors: ["red", "white"],
    length_cm: 0.01,
    count: 1_000_000,
    strands: 20,
  }

  piece = Piece {
    ..plain_cloth(),
    width_cm: 1000,
    length_cm: 10_000,
    warp_threads_per_cm: 100,
    weft_rows_per_cm: 100,
    warp_take_up_percent: 100,
    extra_warp_cm: 1000,
    stripes: [Stripe { color: "red", width_cm: 0.01, count: 50_000 }],
    bands: [band],
    finishing_minutes: 1_000_000,
  }

  // A speed is multiplied too, so a fast weaver could overflow as well as a slow one.
  speed: Speed = each(1, 1_000_000)
  weaver = Weaver {
    max_panel_width_cm: 1,
    warp_threads_per_hour: speed,
    timed_warp_cm: each(none, 1, 20_000),
    setup_minutes_per_panel: 10_000,
    rows_per_hour: speed,
    seam_cm_per_hour: speed,
    color_changes_per_hour: speed,
    pattern_cm2_per_hour: Map.of_pairs([("birds", speed)]),
  }

  costly = YarnPrice { meters: 1, price: 10_000 }
  collective = Collective {
    hourly_rate: 10_000,
    share_percent: 90,
    wholesale_markup_percent: 900,
    retail_markup_percent: 900,
    yarn_waste_percent: 100,
    yarns: Map.of_pairs([("white", costly), ("red", costly)]),
  }

  quote = Quote.new(piece, weaver, collective)
  expect quote.yarn.cost == 4_620_000_000_000  // 231,000 km, and as much again of waste
  expect quote.prices.largest_discount(:retail) == 99
  expect quote.prices.sell(:retail, 99).weaver == quote.prices.wage
}

test "color changes that are too many to count are refused" {
  stripe = Stripe { color: "red", width_cm: 0.01, count: Int.max_value() }
  piece = Piece {
    ..plain_cloth(),
    width_cm: Cm.units(Int.max_value()),
    warp_threads_per_cm: 100,
    stripes: [stripe],
  }

  expect Quote.new(piece, sample_weaver(), sample_collective()) fails :too_large
}

test "any inputs at all get a quote or a refusal" (
  piece: Piece,
  weaver: Weaver,
  collective: Collective,
) {
  // Generated names seldom match, so these are given a price or a speed.
  var skilled = copy weaver, stocked = copy collective
  for band in piece.bands {
    _ = skilled.pattern_cm2_per_hour.get_or_insert(band.pattern, 40)
  }

  accents = piece.stripes.map(stripe => stripe.color) + piece.bands.flat_map(band => band.colors)
  laid_out = (piece.layout else Layout {}).groups.flat_map(
    group => group.stripes.map(stripe => stripe.color)
  )
  for color in [piece.ground_color, piece.weft_color] + accents + laid_out {
    stocked.yarns[color] = YarnPrice { meters: 1000, price: 10 }
  }

  // A piece with both stripes and a layout is refused at once, so each is also tried alone.
  tried = each(piece, Piece { ..piece, layout: none }, Piece { ..piece, stripes: [] })
  quote = Quote.new(tried, skilled, stocked) catch _ { return }
  expect quote.prices.sell(:retail).weaver >= quote.prices.wage
}

// The rest compares the library with a plain model, on pieces that a weaver might really make.
// Every number in a Job is in hundredths, apart from the counts.

table Dye | meters: Int | centavos: Int {
  white   | 3000        | 4550
  red     | 700         | 1999
  indigo  | 333         | 10_001
}

type Few = Int where 1 <= it <= 4
type Narrow = Int where 20 <= it <= 1500
type Wide = Int where 500 <= it <= 40_000
type Dense = Int where 500 <= it <= 6000
type Pace = Int where 100 <= it <= 200_000
type Part = Int where 1 <= it <= 9999

data Streak { dye: Dye, width: Narrow, count: Few }
data Motif { dyes: (Dye, Dye?), length: Narrow, count: Few, strands: Few, coverage: Part }

data Job {
  width: Wide,
  length: Wide,
  limit: Wide,
  threads: Dense,
  rows: Dense,
  take_up: Part,
  extra: Narrow,
  ground: Dye,
  weft: Dye,
  streaks: List<Streak>,
  motifs: List<Motif>,
  warping: Pace,
  timed: Wide?,
  changing: Pace,
  weaving: Pace,
  brocading: Pace,
  joining: Pace,
  rate: Pace,
  waste: Part,
}

fn Motif.dye_list(self) -> List<Dye> {
  if @dyes.1 is some(second) { [@dyes.0, second] } else { [@dyes.0] }
}

fn Job.quote(self) -> Quote {
  piece = Piece {
    width_cm: Cm.units(@width),
    length_cm: Cm.units(@length),
    warp_threads_per_cm: PerCm.units(@threads),
    weft_rows_per_cm: PerCm.units(@rows),
    warp_take_up_percent: Percent.units(@take_up),
    extra_warp_cm: Cm.units(@extra),
    weft_color: @weft.name,
    ground_color: @ground.name,
    stripes: @streaks.map(streak => Stripe {
      color: streak.dye.name,
      width_cm: Cm.units(streak.width),
      count: streak.count,
    }),
    bands: @motifs.map(motif => Band {
      pattern: "birds",
      colors: motif.dye_list().map(dye => Text(dye.name)),
      length_cm: Cm.units(motif.length),
      count: motif.count,
      strands: motif.strands,
      coverage_percent: Percent.units(motif.coverage),
    }),
    finishing_minutes: 25,
  }

  weaver = Weaver {
    max_panel_width_cm: Cm.units(@limit),
    warp_threads_per_hour: PerHour.units(@warping),
    timed_warp_cm: if @timed is some(timed) { Cm.units(timed) } else { none },
    setup_minutes_per_panel: 70,
    rows_per_hour: PerHour.units(@weaving),
    seam_cm_per_hour: PerHour.units(@joining),
    color_changes_per_hour: PerHour.units(@changing),
    pattern_cm2_per_hour: Map.of_pairs([("birds", PerHour.units(@brocading))]),
  }

  var collective = Collective {
    ..sample_collective(),
    hourly_rate: Money.units(@rate),
    yarn_waste_percent: Percent.units(@waste),
  }

  for dye in Dye.all {
    collective.yarns[dye.name] = YarnPrice { meters: dye.meters, price: Money.units(dye.centavos) }
  }

  Quote.new(piece, weaver, collective)
}

fn up(amount: Int, divisor: Int) -> Int { (amount + divisor - 1) / divisor }

fn Job.striped_width(self) -> Int { @streaks.sum(streak => streak.width * streak.count) }

fn Job.width_of(self, dye: Dye) -> Int {
  stripes = @streaks.filter(streak => streak.dye == dye).sum(streak => streak.width * streak.count)
  if dye == @ground { stripes + @width - @striped_width() } else { stripes }
}

fn Job.thread_length(self) -> Int { @length + up(@length * @take_up, 10_000) + @extra }

fn Job.warping_minutes(self) -> Int {
  threads = up(@width * @threads, 10_000)
  by_thread = up(threads * 6000, @warping)
  timed = @timed else return by_thread
  max(by_thread, up(threads * @thread_length() * 6000, @warping * timed))
}

fn Job.minutes(self, panel_count: Int) -> Int {
  var minutes = 25 + @warping_minutes()
  stripe_count = @streaks.filter(streak => streak.dye != @ground).sum(streak => streak.count)
  minutes += up(2 * stripe_count * 6000, @changing)
  minutes += panel_count * 70
  minutes += up(panel_count * up(@length * @rows, 10_000) * 6000, @weaving)
  minutes += up((panel_count - 1) * @length * 60, @joining)
  for motif in @motifs {
    filled = @width * motif.length * motif.count * motif.coverage
    minutes += up(filled * 60, @brocading * 1_000_000)
  }

  minutes
}

fn Job.meters_of(self, dye: Dye, warp_threads: Int) -> Int {
  var length = warp_threads * @thread_length()
  if dye == @weft { length += up(@length * @rows, 10_000) * @width }
  for motif in @motifs {
    passes = up(motif.length * @rows, 10_000) * motif.count * motif.strands
    dyes = motif.dye_list()
    share = up(passes * @width * motif.coverage, 10_000 * dyes.size)
    length += share * dyes.count(other => other == dye)
  }

  up(length * (10_000 + @waste), 100_000_000)
}

fn expect_as_modeled(job: Job) {
  quote = job.quote()
  var panel_count = 1
  while panel_count * job.limit < job.width { panel_count += 1 }
  expect quote.panels.count == panel_count
  expect quote.minutes == job.minutes(panel_count)
  expect quote.prices.wage.units == up(job.minutes(panel_count) * job.rate, 60)

  var cost = 0
  for dye in Dye.all {
    // Each color is within a thread of its exact part of the warp, and has a thread if it's a
    // stripe.
    count = quote.threads.by_color.filter(each => each.color == dye.name).sum(each => each.threads)
    expect (count * job.width - quote.threads.total * job.width_of(dye)).abs() < job.width
    if job.streaks.any(streak => streak.dye == dye) { expect count >= 1 }

    meters = job.meters_of(dye, count)
    expect quote.yarn.purchases.filter(each => each.color == dye.name).sum(each => each.meters)
      == meters
    cost += up(meters * dye.centavos, dye.meters)
  }

  expect quote.prices.yarn.units == cost
}

test "a piece is priced as the model says, and refused only if its design doesn't fit" (job: Job) {
  banded_length = job.motifs.sum(motif => motif.length * motif.count)
  if job.striped_width() > job.width {
    expect job.quote() fails :stripes_too_wide
  } else if banded_length > job.length {
    expect job.quote() fails :bands_too_long
  }

  // A design that doesn't fit is then tried on a cloth that it fills exactly.
  expect_as_modeled(Job {
    ..job,
    width: Wide.of(max(job.width, job.striped_width())) else return,
    length: Wide.of(max(job.length, banded_length)) else return,
  })
}
