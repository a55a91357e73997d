// These tests run the real main on a simulated machine, with the files in examples/.
import server/scenarios { CommandResult, read_file, run_command, write_file }
import ./helpers { has_row, lowest_price, motif, planned_widths, refusal, tables }

const huipil: [u8] = embed "../../examples/huipil.json"
const laid_out_huipil: [u8] = embed "../../examples/huipil-layout.json"
const her_speeds: [u8] = embed "../../examples/weaver.json"
const its_terms: [u8] = embed "../../examples/collective.json"

// Each run has a machine of its own, so nothing carries over to the next.
pub fn run_on(files: [(Str, [u8])], arguments: Str) -> CommandResult {
  var outcome = CommandResult {}
  scenarios.run(main, autostart: false, files: files, () => { outcome = run_command(arguments) })
  outcome
}

fn with_examples(scene: fn()) {
  files: [(Str, [u8])] = [("piece", huipil), ("weaver", her_speeds), ("collective", its_terms)]
  scenarios.run(main, autostart: false, files: files, scene)
}

fn price(options: Str = "") -> CommandResult {
  run_command("piece --weaver weaver --collective collective {options}")
}

// Prices the example with one change to one of its files, which is then put back.
fn price_changed(file: Str, from: Str, to: Str) -> CommandResult {
  original = read_file(file) else panic("the example has that file")
  expect original.contains(from)
  write_file(file, original.replace(from, to))
  outcome = price()
  write_file(file, original)
  outcome
}

test "a sale that's asked for is printed after the quote" with scenarios {
  with_examples(() => {
    quote = price().stdout
    expect quote.contains("  lowest     1955.60  65.15      234.67  1655.78\n")

    heading = "{quote}\nSale        price   yarn  collective   weaver\n"
    expect price("--discount 20")
      == CommandResult { stdout: "{heading}  agreed  2878.65  65.15      345.43  2468.07\n" }
    expect price("--discount 13.04 --wholesale")
      == CommandResult { stdout: "{heading}  agreed  1955.68  65.15      234.68  1655.85\n" }
    expect price("--offer 2000")
      == CommandResult { stdout: "{heading}  agreed  2000.00  65.15      240.00  1694.85\n" }
  })
}

test "a sale that would underpay her exits with 1, and says what's possible" with scenarios {
  with_examples(() => {
    cut = "that would cut into the weaver's wage"
    expect price("--discount 45.66") == refusal(1, "{cut}: the largest discount is 45.65%")
    expect price("--discount 13.05 --wholesale")
      == refusal(1, "{cut}: the largest discount is 13.04%")
    expect price("--offer 1955.59") == refusal(1, "{cut}: the lowest price is 1955.60")
  })
}

test "options that make no sense exit with 2" with scenarios {
  with_examples(() => {
    expect price("--discount 101") == refusal(2, "--discount: must be from 0 to 100 (see --help)")
    expect price("--offer=-1") == refusal(2, "--offer: can't be negative (see --help)")
    expect price("--wholesale") == refusal(2, "--wholesale needs --discount (see --help)")
    expect price("--offer 2000 --discount 1")
      == refusal(2, "give --discount or --offer, and not both (see --help)")
    expect run_command("lost --weaver weaver --collective collective")
      == refusal(2, "lost: no such file or folder")
  })
}

test "an option that's given twice is refused by name, even with the same value" with scenarios {
  (options, name) = each(
    ("--discount 50 --discount 10", "--discount"),
    ("--discount=10 --discount 10", "--discount"),
    ("--offer 100 --offer 2500", "--offer"),
    ("--discount 5 --wholesale --wholesale", "--wholesale"),
    ("--weaver weaver", "--weaver"),
    ("--collective collective", "--collective"),
  )

  with_examples(() => {
    expect price(options) == refusal(2, "{name} was given twice (see --help)")
  })
}

test "a file that's named like an option isn't a repeat of it" with scenarios {
  with_examples(() => {
    write_file("--wholesale", huipil)
    sale = "--discount 5 --wholesale"
    expect run_command("--weaver weaver --collective collective {sale} -- --wholesale")
      == price(sale)
  })
}

fn price_cloth_with(width: Str, field: Str) -> CommandResult {
  write_file(
    "piece",
    """
      \{
        "width_cm": {width}, "length_cm": 100, "warp_threads_per_cm": 10, "weft_rows_per_cm": 5,
        "warp_take_up_percent": 10, "ground_color": "white", "weft_color": "white", {field}
      }
      """,
  )
  price()
}

fn price_cloth(width: Str, layout: Str) -> CommandResult {
  price_cloth_with(width, "\"layout\": {layout}")
}

fn leave_out_her_change_speed() {
  write_file("weaver", her_speeds.replace(",\n  \"color_changes_per_hour\": 40", ""))
}

fn huipil_with_whole_stripes(value: Str) -> List<u8> {
  laid_out_huipil.replace(`"groups"`, "\"whole_stripes\": {value}, \"groups\"")
}

test "whole_stripes changes nothing if the seams are in the ground" with scenarios {
  with_examples(() => {
    write_file("piece", laid_out_huipil)
    before = price()
    write_file("piece", huipil_with_whole_stripes("true"))
    expect price() == before
  })
}

test "a huipil's seams move out of its red stripes, and its prices follow" with scenarios {
  with_examples(() => {
    write_file("weaver", her_speeds.replace("42", "25"))
    write_file("piece", huipil_with_whole_stripes("true"))
    quote = price()
    expect planned_widths(quote) == ["24.00", "21.00", "21.00", "24.00"]
    expect tables(quote, "Panels") == ["24.00 cm wide 2, 21.00 cm wide 2"]

    expect tables(quote, "Panel") == [
      "white 101, {motif}, white 202, añil 19, white 24, red 72, total 576",
      "white 24, añil 19, white 202, {motif}, white 101, total 504",
      "white 101, {motif}, white 202, añil 19, white 24, total 504",
      "red 72, white 24, añil 19, white 202, {motif}, white 101, total 576",
    ]
    expect has_row(quote, "total 65.07")
    expect has_row(quote, "color changes 0:51")
    expect lowest_price(quote) == "2223.63"
    expect quote.stdout.contains("  wholesale  2557.18 ")
    expect quote.stdout.contains("  retail     4091.49 ")

    cut = price_changed("piece", "true", "false")
    expect tables(cut, "Panels") == ["22.50 cm wide 4"]
    expect lowest_price(cut) == "2224.56"
    for title in ["Warp", "Yarn"] { expect tables(cut, title) == tables(quote, title) }
  })
}

fn price_whole(width: Str, stripes: [(Str, Str)], mirrored: Bool = false) -> CommandResult {
  listed =
    stripes.map(((color, cm)) => "\{ \"color\": \"{color}\", \"width_cm\": {cm} }").join(", ")
  price_cloth(width, """
    \{ "whole_stripes": true, "mirrored": {mirrored}, "groups": [\{ "stripes": [{listed}] }] }
    """)
}

test "the Panels table is widest first, and the plan is from left to right" with scenarios {
  with_examples(() => {
    two = price_whole("60", [("white", "28"), ("red", "5")])
    expect planned_widths(two) == ["28.00", "32.00"]
    expect tables(two, "Panel") == ["white 280, total 280", "red 50, white 270, total 320"]
    expect tables(two, "Panels") == ["32.00 cm wide 1, 28.00 cm wide 1"]
    expect lowest_price(two) == "318.18"

    three = price_whole("100", [("white", "32"), ("añil", "2")])
    expect planned_widths(three) == ["34.00", "32.67", "33.33"]
    expect tables(three, "Panel")
      == ["white 320, añil 20, total 340", "white 327, total 327", "white 333, total 333"]
    expect tables(three, "Panels") == ["34.00 cm wide 1, 33.33 cm wide 1, 32.67 cm wide 1"]
    expect lowest_price(three) == "502.60"
  })
}

test "a stripe's last thread joins the rest of it" with scenarios {
  with_examples(() => {
    quote = price_whole("60", [("white", "28"), ("red", "2.05")])
    expect planned_widths(quote) == ["30.05", "29.95"]
    expect tables(quote, "Panel") == ["white 280, red 21, total 301", "white 299, total 299"]
    expect lowest_price(quote) == "318.04"
    expect tables(price_changed("piece", "true", "false"), "Panel")[1]
      == "red 1, white 299, total 300"
  })
}

test "a seam between two stripes moves only if they're one color" with scenarios {
  with_examples(() => {
    alike = price_whole("60", [("white", "27"), ("red", "3")], mirrored: true)
    expect planned_widths(alike) == ["27.00", "33.00"]
    expect tables(alike, "Panel") == ["white 270, total 270", "red 60, white 270, total 330"]
    expect lowest_price(alike) == "318.22"

    unlike = price_whole("60", [("white", "27"), ("red", "3"), ("añil", "3")])
    expect planned_widths(unlike) == ["30.00", "30.00"]
    expect lowest_price(unlike) == "319.03"
  })
}

test "a middle ground parts the stripes beside it only if it gets a thread" with scenarios {
  with_examples(() => {
    joined = price_whole("60", [("white", "27"), ("red", "2.98")], mirrored: true)
    expect tables(joined, "Panel") == ["white 270, total 270", "red 60, white 270, total 330"]
    expect planned_widths(joined) == ["27.00", "33.00"]
    expect lowest_price(joined) == "318.22"

    parted = price_whole("60", [("white", "27"), ("red", "2.95")], mirrored: true)
    expect planned_widths(parted) == ["30.00", "30.00"]
    expect lowest_price(parted) == "319.46"
  })
}

test "she needs no speed for a color change that a moved seam takes away" with scenarios {
  with_examples(() => {
    leave_out_her_change_speed()
    quote = price_whole("60", [("red", "31")])
    expect tables(quote, "Panel") == ["red 310, total 310", "white 290, total 290"]
    expect not quote.stdout.contains("color changes")
    expect lowest_price(quote) == "318.72"
    expect price_changed("piece", `"whole_stripes": true,`, "")
      == refusal(2, `the piece has color changes, and the weaver has no "color_changes_per_hour"`)
  })
}

test "a huipil gets a fifth panel only if four can't keep its stripes whole" with scenarios {
  with_examples(() => {
    write_file("piece", huipil_with_whole_stripes("true"))
    four = price_changed("weaver", "42", "24")
    expect planned_widths(four) == ["24.00", "21.00", "21.00", "24.00"]
    expect lowest_price(four) == "2223.63"

    five = price_changed("weaver", "42", "23")
    expect tables(five, "Panels") == ["18.00 cm wide 5"]
    expect lowest_price(five) == "2492.69"
  })
}

test "seams are placed afresh if moving them to their stripes' edges doesn't fit" with scenarios {
  with_examples(() => {
    shifted = price_whole("120", [("white", "37"), ("red", "6")])
    expect planned_widths(shifted) == ["37.00", "41.50", "41.50"]
    expect lowest_price(shifted) == "512.39"

    tight = price_whole("122", [("white", "79"), ("red", "5")])
    expect planned_widths(tight) == ["42.00", "42.00", "38.00"]
    expect lowest_price(tight) == "513.35"

    added = price_whole("84", [("white", "26"), ("añil", "4"), ("white", "10"), ("red", "5")])
    expect planned_widths(added) == ["26.00", "29.00", "29.00"]
    expect lowest_price(added) == "496.23"

    expect planned_widths(price_whole("83.99", [("white", "40"), ("red", "5")]))
      == ["28.00", "28.00", "27.99"]
    expect planned_widths(price_whole("84", [("white", "41"), ("red", "2")]))
      == ["28.00", "28.00", "28.00"]
  })
}

test "a piece lacks room only for a stripe that's too wide, or else past 100 panels"
    with scenarios {
  with_examples(() => {
    too_wide = refusal(2, `a stripe of "red" is wider than the weaver's limit for a panel`)
    expect price_whole("100", [("white", "25"), ("red", "42.01")]) == too_wide
    expect planned_widths(price_whole("100", [("white", "25"), ("red", "42")]))
      == ["25.00", "42.00", "33.00"]
    expect price_whole("4200", [("white", "40"), ("red", "5")])
      == refusal(2, "the layout takes more than 100 panels")
    expect price_whole("60", [("red", "43")]) == too_wide
    expect price_whole("4200.01", [("red", "42.01")]) == too_wide
  })
}
