// These tests run the real main on a simulated machine, with the files in examples/.
import server/scenarios { CommandResult, read_file, run_command, write_file }

const huipil: [u8] = embed "../../examples/huipil.json"
const her_speeds: [u8] = embed "../../examples/weaver.json"
const its_terms: [u8] = embed "../../examples/collective.json"

fn with_examples(scene: fn()) {
  files: [(Str, [u8])] = [("piece", huipil), ("weaver", her_speeds), ("collective", its_terms)]
  scenarios.run(main, autostart: false, files: files, scene)
}

fn price(options: Str = "") -> CommandResult {
  run_command("piece --weaver weaver --collective collective {options}")
}

// Prices the example with one change to one of its files, which is then put back.
fn price_changed(file: Str, from: Str, to: Str) -> CommandResult {
  original = read_file(file) else panic("the example has that file")
  expect original.contains(from)
  write_file(file, original.replace(from, to))
  outcome = price()
  write_file(file, original)
  outcome
}

fn refusal(exit_code: u8, message: Str) -> CommandResult {
  CommandResult { exit_code, stderr: "fairprice: {message}\n" }
}

test "a sale that's asked for is printed after the quote" with scenarios {
  with_examples(() => {
    quote = price().stdout
    expect quote.contains("  lowest     1938.72  65.15      232.64  1640.93\n")

    heading = "{quote}\nSale        price   yarn  collective   weaver\n"
    expect price("--discount 20")
      == CommandResult { stdout: "{heading}  agreed  2853.80  65.15      342.45  2446.20\n" }
    expect price("--discount 13.04 --wholesale")
      == CommandResult { stdout: "{heading}  agreed  1938.80  65.15      232.65  1641.00\n" }
    expect price("--offer 2000")
      == CommandResult { stdout: "{heading}  agreed  2000.00  65.15      240.00  1694.85\n" }
  })
}

test "a sale that would underpay her exits with 1, and says what's possible" with scenarios {
  with_examples(() => {
    cut = "that would cut into the weaver's wage"
    expect price("--discount 45.66") == refusal(1, "{cut}: the largest discount is 45.65%")
    expect price("--discount 13.05 --wholesale")
      == refusal(1, "{cut}: the largest discount is 13.04%")
    expect price("--offer 1938.71") == refusal(1, "{cut}: the lowest price is 1938.72")
  })
}

test "options that make no sense exit with 2" with scenarios {
  with_examples(() => {
    expect price("--discount 101") == refusal(2, "--discount: must be from 0 to 100 (see --help)")
    expect price("--offer=-1") == refusal(2, "--offer: can't be negative (see --help)")
    expect price("--wholesale") == refusal(2, "--wholesale needs --discount (see --help)")
    expect price("--offer 2000 --discount 1")
      == refusal(2, "give --discount or --offer, and not both (see --help)")
    expect run_command("lost --weaver weaver --collective collective")
      == refusal(2, "lost: no such file or folder")
  })
}

test "a mistake in a file is named" with scenarios {
  with_examples(() => {
    expect price_changed("piece", `"bands"`, `"band"`)
      == refusal(2, "piece: line 13: band isn't allowed here. Did you mean bands?")
    expect price_changed("piece", `["gold"]`, "[]")
      == refusal(2, `piece: "bands[1].colors": needs at least one color`)
    expect price_changed("piece", "0.8", "0.825")
      == refusal(2, `piece: "stripes[1].width_cm": must have at most 2 digits after the point`)
    expect price_changed("weaver", "42", "0")
      == refusal(2, `weaver: "max_panel_width_cm": must be more than 0`)
    expect price_changed("weaver", `"birds": 30`, `"birds": 0`)
      == refusal(2, `weaver: "pattern_cm2_per_hour.*, line 8": must be more than 0`)
    expect price_changed("collective", "16.50", "0")
      == refusal(2, `collective: "hourly_rate": must be more than 0`)
    expect price_changed("collective", "12", "100")
      == refusal(2, `collective: "share_percent": must be at least 0 and less than 100`)
    expect price_changed("collective", `"red"`, `"white"`)
      == refusal(2, `collective: "yarns.*, line 9": appears twice`)
  })
}

test "a piece that can't be priced says why" with scenarios {
  with_examples(() => {
    expect price_changed("piece", "90", "27.59")
      == refusal(2, "the stripes add up to more than the piece's width")
    expect price_changed("piece", "0.8", "0.04")
      == refusal(2, `a stripe of "añil" is narrower than one thread`)
    expect price_changed("piece", "130", "33.99")
      == refusal(2, "the bands add up to more than the piece's length")
    expect price_changed("weaver", "birds", "deer")
      == refusal(2, `the weaver has no speed for the pattern "birds"`)
    expect price_changed("collective", "gold", "silver")
      == refusal(2, `the collective has no price for the yarn "gold"`)
    expect price_changed("piece", "130", "90000000000000000")
      == refusal(2, "the numbers are too large to price exactly")
  })
}

const her_timed_warp = `"timed_warp_cm": 160,`

fn price_untimed() -> CommandResult {
  write_file("weaver", her_speeds.replace(her_timed_warp, ""))
  price()
}

fn price_timed_on(length: Str, options: Str = "") -> CommandResult {
  write_file("weaver", her_speeds.replace(her_timed_warp, "\"timed_warp_cm\": {length},"))
  price(options)
}

// Whether the report has this row, however its columns are padded.
fn has_row(outcome: CommandResult, row: Str) -> Bool {
  outcome.stdout.lines().any(line => line.words().list().join(" ") == row)
}

// The huipil's threads are 153.40 cm long.
test "a report is unchanged if she timed a warp that's at least as long" with scenarios {
  with_examples(() => {
    example = price()
    expect has_row(example, "warping 3:36")
    expect price_untimed() == example
    for length in ["153.40", "160", "400"] { expect price_timed_on(length) == example }
  })
}

test "a longer warp than she timed raises her wage and the prices, but not the yarn"
    with scenarios {
  with_examples(() => {
    barely = price_timed_on("153.39")
    expect has_row(barely, "warping 3:37")
    expect has_row(barely, "total 99:28 1641.20")
    expect has_row(barely, "lowest 1939.03 65.15 232.68 1641.20")

    longer = price_timed_on("100")
    expect has_row(longer, "warping 5:32")
    expect has_row(longer, "total 101:23 1672.83")
    expect has_row(longer, "lowest 1974.97 65.15 236.99 1672.83")
    expect has_row(longer, "wholesale 2271.22 65.15 272.54 1933.53")
    expect has_row(longer, "retail 3633.96 65.15 436.07 3132.74")
  })
}

// It has 300 threads of 520 cm.
const sash = """
  \{
    "width_cm": 10, "length_cm": 400, "warp_threads_per_cm": 30, "weft_rows_per_cm": 5,
    "warp_take_up_percent": 20, "extra_warp_cm": 40, "ground_color": "red", "weft_color": "red"
  }
  """

test "a sash pays for winding all of its long warp" with scenarios {
  with_examples(() => {
    write_file("piece", sash)
    untimed = price_untimed()
    expect has_row(untimed, "warping 0:30")
    expect has_row(untimed, "total 20:41 341.28")
    expect has_row(untimed, "lowest 415.31 24.20 49.83 341.28")

    timed = price_timed_on("130")
    expect has_row(timed, "warping 2:00")
    expect has_row(timed, "total 22:11 366.03")
    expect has_row(timed, "lowest 443.44 24.20 53.21 366.03")

    expect price_timed_on("130", "--offer 443.43")
      == refusal(1, "that would cut into the weaver's wage: the lowest price is 443.44")
    expect has_row(price_timed_on("130", "--offer 443.44"), "agreed 443.44 24.20 53.21 366.03")
  })
}

test "a long warp's time is rounded up once, at the end" with scenarios {
  with_examples(() => {
    // Its 301 threads take 30.1 minutes at 130 cm, and rounding that first would give 2:04.
    write_file("piece", sash.replace(`"width_cm": 10`, `"width_cm": 10.01`))
    expect has_row(price_timed_on("130"), "warping 2:01")
  })
}

test "a timed warp that isn't a length is refused by name" with scenarios {
  with_examples(() => {
    field = `weaver: "timed_warp_cm"`
    expect price_timed_on("0") == refusal(2, "{field}: must be more than 0")
    expect price_timed_on("-5") == refusal(2, "{field}: must be more than 0")
    expect price_timed_on("100.005")
      == refusal(2, "{field}: must have at most 2 digits after the point")
  })
}
