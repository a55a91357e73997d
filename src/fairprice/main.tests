// These tests, and the others in this folder, run the real main on a simulated machine. The ones
// here are about its options.

import server/scenarios { CommandResult, run_command }
import ./helpers { collective_file, huipil_file, price_files, refusal, weaver_file }

const readme: Str = embed "../../README.md"

// Each run has a machine of its own, so nothing carries over to the next.
pub fn run_on(files: [(Str, [u8])], arguments: Str) -> CommandResult {
  var outcome = CommandResult {}
  scenarios.run(main, autostart: false, files: files, () => { outcome = run_command(arguments) })
  outcome
}

fn price_huipil(options: Str = "") -> CommandResult { price_files(huipil_file, options: options) }

test "README.md shows just what the command prints for the sample huipil" with scenarios {
  files: [(Str, [u8])] = [
    ("examples/huipil.json", huipil_file),
    ("examples/weaver.json", weaver_file),
    ("examples/collective.json", collective_file),
  ]

  arguments =
    "examples/huipil.json --weaver examples/weaver.json --collective examples/collective.json"
  printed = run_on(files, arguments).stdout.lines()
  shown = printed.map(line => if line.is_empty() { "" } else { "    {line}" }).join("\n")
  expect readme.contains("    tmp/fairprice {arguments}\n\nIt prints this quote:\n\n{shown}\n\n")
}

test "a sale that's asked for is printed after the quote" with scenarios {
  quote = price_huipil().stdout
  expect quote.contains("  lowest     1955.60  65.15      234.67  1655.78\n")

  heading = "{quote}\nSale        price   yarn  collective   weaver\n"
  expect price_huipil("--discount 20")
    == CommandResult { stdout: "{heading}  agreed  2878.65  65.15      345.43  2468.07\n" }
  expect price_huipil("--discount 13.04 --wholesale")
    == CommandResult { stdout: "{heading}  agreed  1955.68  65.15      234.68  1655.85\n" }
  expect price_huipil("--offer 2000")
    == CommandResult { stdout: "{heading}  agreed  2000.00  65.15      240.00  1694.85\n" }
}

test "a sale that would underpay her exits with 1, and says what's possible" with scenarios {
  cut = "that would cut into the weaver's wage"
  expect price_huipil("--discount 45.66") == refusal(1, "{cut}: the largest discount is 45.65%")
  expect price_huipil("--discount 13.05 --wholesale")
    == refusal(1, "{cut}: the largest discount is 13.04%")
  expect price_huipil("--offer 1955.59") == refusal(1, "{cut}: the lowest price is 1955.60")
}

test "options that make no sense exit with 2" with scenarios {
  expect price_huipil("--discount 101")
    == refusal(2, "--discount: must be from 0 to 100 (see --help)")
  expect price_huipil("--offer=-1") == refusal(2, "--offer: can't be negative (see --help)")
  expect price_huipil("--wholesale") == refusal(2, "--wholesale needs --discount (see --help)")
  expect price_huipil("--offer 2000 --discount 1")
    == refusal(2, "give --discount or --offer, and not both (see --help)")

  files: [(Str, [u8])] = [("weaver", weaver_file), ("collective", collective_file)]
  expect run_on(files, "lost --weaver weaver --collective collective")
    == refusal(2, "lost: no such file or folder")
}

test "an option that's given twice is refused by name, even with the same value" with scenarios {
  (options, name) = each(
    ("--discount 50 --discount 10", "--discount"),
    ("--discount=10 --discount 10", "--discount"),
    ("--offer 100 --offer 2500", "--offer"),
    ("--discount 5 --wholesale --wholesale", "--wholesale"),
    ("--weaver weaver", "--weaver"),
    ("--collective collective", "--collective"),
  )

  expect price_huipil(options) == refusal(2, "{name} was given twice (see --help)")
}

test "a file that's named like an option isn't a repeat of it" with scenarios {
  files: [(Str, [u8])] = [
    ("--wholesale", huipil_file),
    ("weaver", weaver_file),
    ("collective", collective_file),
  ]
  sale = "--discount 5 --wholesale"
  expect run_on(files, "--weaver weaver --collective collective {sale} -- --wholesale")
    == price_huipil(sale)
}

test "--help prints the help and exits with 0, even if it's given twice" with scenarios {
  help = """
    usage: fairprice [options] PIECE
    Prices a backstrap-woven piece so that the weaver is paid for all of her hours.
      --weaver PATH       her panel limit and her speeds (required)
      --collective PATH   its rate, share, markups and yarn prices (required)
      --discount PERCENT  split a sale at this percentage off the retail price
      --wholesale         take the discount off the wholesale price
      --offer PRICE       split a sale at this price
      -h, --help

    """

  expect run_on([], each("--help", "--help --help")) == CommandResult { stdout: help }
}
