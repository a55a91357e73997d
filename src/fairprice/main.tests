// These tests run the real main on a simulated machine, with the files in examples/.
import server/scenarios { CommandResult, run_command, write_file }
import ./helpers { refusal }

const huipil: [u8] = embed "../../examples/huipil.json"
const her_speeds: [u8] = embed "../../examples/weaver.json"
const its_terms: [u8] = embed "../../examples/collective.json"

// Each run has a machine of its own, so nothing carries over to the next.
pub fn run_on(files: [(Str, [u8])], arguments: Str) -> CommandResult {
  var outcome = CommandResult {}
  scenarios.run(main, autostart: false, files: files, () => { outcome = run_command(arguments) })
  outcome
}

fn with_examples(scene: fn()) {
  files: [(Str, [u8])] = [("piece", huipil), ("weaver", her_speeds), ("collective", its_terms)]
  scenarios.run(main, autostart: false, files: files, scene)
}

fn price(options: Str = "") -> CommandResult {
  run_command("piece --weaver weaver --collective collective {options}")
}

test "a sale that's asked for is printed after the quote" with scenarios {
  with_examples(() => {
    quote = price().stdout
    expect quote.contains("  lowest     1955.60  65.15      234.67  1655.78\n")

    heading = "{quote}\nSale        price   yarn  collective   weaver\n"
    expect price("--discount 20")
      == CommandResult { stdout: "{heading}  agreed  2878.65  65.15      345.43  2468.07\n" }
    expect price("--discount 13.04 --wholesale")
      == CommandResult { stdout: "{heading}  agreed  1955.68  65.15      234.68  1655.85\n" }
    expect price("--offer 2000")
      == CommandResult { stdout: "{heading}  agreed  2000.00  65.15      240.00  1694.85\n" }
  })
}

test "a sale that would underpay her exits with 1, and says what's possible" with scenarios {
  with_examples(() => {
    cut = "that would cut into the weaver's wage"
    expect price("--discount 45.66") == refusal(1, "{cut}: the largest discount is 45.65%")
    expect price("--discount 13.05 --wholesale")
      == refusal(1, "{cut}: the largest discount is 13.04%")
    expect price("--offer 1955.59") == refusal(1, "{cut}: the lowest price is 1955.60")
  })
}

test "options that make no sense exit with 2" with scenarios {
  with_examples(() => {
    expect price("--discount 101") == refusal(2, "--discount: must be from 0 to 100 (see --help)")
    expect price("--offer=-1") == refusal(2, "--offer: can't be negative (see --help)")
    expect price("--wholesale") == refusal(2, "--wholesale needs --discount (see --help)")
    expect price("--offer 2000 --discount 1")
      == refusal(2, "give --discount or --offer, and not both (see --help)")
    expect run_command("lost --weaver weaver --collective collective")
      == refusal(2, "lost: no such file or folder")
  })
}

test "an option that's given twice is refused by name, even with the same value" with scenarios {
  (options, name) = each(
    ("--discount 50 --discount 10", "--discount"),
    ("--discount=10 --discount 10", "--discount"),
    ("--offer 100 --offer 2500", "--offer"),
    ("--discount 5 --wholesale --wholesale", "--wholesale"),
    ("--weaver weaver", "--weaver"),
    ("--collective collective", "--collective"),
  )

  with_examples(() => {
    expect price(options) == refusal(2, "{name} was given twice (see --help)")
  })
}

test "a file that's named like an option isn't a repeat of it" with scenarios {
  with_examples(() => {
    write_file("--wholesale", huipil)
    sale = "--discount 5 --wholesale"
    expect run_command("--weaver weaver --collective collective {sale} -- --wholesale")
      == price(sale)
  })
}
