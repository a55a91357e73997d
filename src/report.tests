import ./collective { YarnPrice }
import ./piece { Band, Layout, Piece, Stripe }
import ./samples { layout_of, plain_cloth, sample_collective, sample_weaver }
import ./weaver { Weaver }

fn report_for(piece: Piece, weaver: Weaver = sample_weaver()) -> Text {
  describe(Quote.new(piece, weaver, sample_collective()))
}

test "a report shows the panels, the warp, the costs and who gets what" {
  piece = Piece {
    ..plain_cloth(),
    stripes: [Stripe { color: "blue", width_cm: 3 }],
    bands: [Band { pattern: "birds", colors: ["red"], length_cm: 10 }],
    finishing_minutes: 6,
  }

  expect report_for(piece) == """
    Panels           count
      40.00 cm wide      2

    Warp     threads
      blue        60
      white     1540
      total     1600

    Yarn     meters   cost
      blue       75   2.50
      white    2405  24.05
      red        48   0.96
      total          27.51

    Work              hours    wage
      warping          2:00
      color changes    0:03
      loom setup       3:00
      plain weave     12:00
      pattern: birds  20:00
      joining          2:00
      finishing        0:06
      total           39:09  783.00

    Prices         price   yarn  collective   weaver
      lowest     1013.13  27.51      202.62   783.00
      wholesale  1266.42  27.51      253.28   985.63
      retail     2532.84  27.51      506.56  1998.77

    Largest discount
      wholesale       20.00%
      retail          60.00%

    """
}

test "a report lists the bands that were priced, each beside its own hours" {
  birds = Band { pattern: "birds", colors: ["red"], length_cm: 10 }
  bands = [birds, Band { ..birds, pattern: "zigzag" }, Band { ..birds, length_cm: 1 }]
  expect report_for(Piece { ..plain_cloth(), bands })
      .lines()
      .filter(line => line.contains("pattern"))
    == ["  pattern: birds   20:00", "  pattern: zigzag   5:00", "  pattern: birds    2:00"]
  expect not report_for(plain_cloth()).contains("pattern")
}

test "panels of two widths each get a line, and the wider comes first" {
  weaver = Weaver { ..sample_weaver(), max_panel_width_cm: 42 }
  (panels, _) = report_for(Piece { ..plain_cloth(), width_cm: 84.01 }, weaver).cut_text("\n\n")
  expect panels == """
    Panels           count
      28.01 cm wide      1
      28.00 cm wide      2
    """
}

test "a layout gets a table for each panel after the warp, and its color changes after warping" {
  layout = layout_of([("blue", 3), ("red", 38)])
  piece = Piece { ..plain_cloth(), width_cm: 80.01, extra_warp_cm: 25, layout }
  report = report_for(piece, Weaver { ..sample_weaver(), color_changes_per_hour: 7 })
  expect report.split_text("\n\n").list()[1..6].join("\n\n") == """
    Warp     threads
      blue        60
      red        760
      white      781
      total     1601

    Panel 1: 40.01 x 150.00 cm  threads
      blue                           60
      red                           741
      total                         801

    Panel 2: 40.00 x 150.00 cm  threads
      red                            19
      white                         781
      total                         800

    Yarn     meters   cost
      blue       90   3.00
      red      1140  22.80
      white    1652  16.52
      total          42.32

    Work             hours    wage
      warping         2:01
      color changes   0:18
      loom setup      3:00
      plain weave    12:00
      joining         2:00
      finishing       0:00
      total          19:19  386.34
    """
}

test "a sale shows who gets what" {
  expect describe_sale(Prices.new(40, 600, sample_collective()).sell_at(500)) == """
    Sale       price   yarn  collective  weaver
      agreed  500.00  40.00      100.00  360.00

    """
}

fn report_with_names(color: Str, pattern: Str) -> Text {
  var weaver = sample_weaver(), collective = sample_collective()
  weaver.pattern_cm2_per_hour[pattern] = 40
  collective.yarns[color] = YarnPrice { meters: 1000, price: 20 }
  piece = Piece {
    ..plain_cloth(),
    stripes: [Stripe { color, width_cm: 3 }],
    bands: [Band { pattern, colors: [color], length_cm: 10 }],
  }

  describe(Quote.new(piece, weaver, collective))
}

test "one very long name doesn't pad every other row to its length" {
  name = "x".repeat(20_000)
  expect report_with_names(name, "birds").lines().all(line => line.size < 200)
}

test "a name is only cut if it's over 100 bytes, and never inside a letter" {
  longest = "ñ".repeat(50)
  expect not report_with_names(longest, longest).contains("…")
  expect report_with_names("a{longest}", "a{longest}").count("a{"ñ".repeat(49)}…") == 3
}

test "a panel's table cuts a long name too" {
  name = "x".repeat(20_000)
  var collective = sample_collective()
  collective.yarns[name] = YarnPrice { meters: 1000, price: 20 }
  piece = Piece { ..plain_cloth(), ground_color: name, layout: Layout {} }
  expect describe(Quote.new(piece, sample_weaver(), collective))
    .lines()
    .all(line => line.size < 200)
}

// The names are repeated because generated text is short.
test "no name makes a report's lines grow without limit" (color: Text, pattern: Text) {
  report = report_with_names(color.repeat(300), pattern.repeat(300))
  expect report.lines().all(line => line.char_count() < 250)
}
