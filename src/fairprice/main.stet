// The command that drives the library. It reads three JSON files, and prints a quote.

must only panic explicitly

import cli
import fairprice {
  Amount, Channel, Collective, Discount, Piece, Prices, Problem, Quote, Sale, Unaffordable, Weaver,
}
import io
import json { Json }
import system

// Prices a backstrap-woven piece so that the weaver is paid for all of her hours.
data Options {
  piece: cli.File,
  weaver: cli.File,      // her panel limit and her speeds
  collective: cli.File,  // its rate, share, markups and yarn prices
  discount: Discount?,   // split a sale at this percentage off the retail price
  wholesale: Bool,       // take the discount off the wholesale price
  offer: Amount?,        // split a sale at this price
}
  where discount is none or offer is none, "give --discount or --offer, and not both",
    not wholesale or discount is not none, "--wholesale needs --discount"

Options is cli.Cli {
  piece as "PIECE"
  discount as "--discount PERCENT"
  offer as "--offer PRICE"
}

fn read_options() -> Options {
  options = cli.read<Options>("fairprice", reject_repeats: true)

  // That only refuses a repeat of an option that takes a value, so flags are checked here.
  var seen = Set<Text>()
  for arg in Env.args() {
    if arg == "--" { break }  // What follows is no option, even if it looks like one.
    if seen.has(arg) {
      fail cli.invalid("fairprice", "{system.unquoted_line(arg)} was given twice")
    }

    if arg.starts_with("--") { seen.add(arg) }
  }

  options
}

type BadFile { message: LogLine }

// A misspelled field is refused, since skipping "bands" would leave that work unpaid.
fn load<T: Json + Owned>(file: cli.File) -> T {
  contents = io.read(file.path()) catch e { fail BadFile { message: "{file}: {e.reason}" } }
  json.decode_strict<T>(contents) catch e { fail BadFile { message: "{file}: {e}" } }
}

fn requested_sale(options: Options, prices: Prices) -> Sale? {
  spec listed = if options.wholesale { prices.wholesale.units } else { prices.retail.units }

  claim if succeeds and options.offer is some(price) {
    result is some(sale) and sale.price == price
  }

  claim if succeeds and options.discount is some(discount) {
    result is some(sale) and sale.price.units == listed - listed * discount.units / 10_000
  }

  if options.offer is some(price) { return prices.sell_at(price) }

  channel: Channel = if options.wholesale { :wholesale } else { :retail }
  prices.sell(channel, try options.discount)
}

fn run(options: Options) -> Text {
  piece = load<Piece>(options.piece)
  quote = Quote.new(piece, load<Weaver>(options.weaver), load<Collective>(options.collective))
  text = fairprice.describe(quote)
  sale = requested_sale(options, quote.prices) else return text
  "{text}\n{fairprice.describe_sale(sale)}"
}

fn main() -> u8 {
  options = read_options() catch e { return cli.report(e) }
  text = run(options) catch e {
    return match e {
      Unaffordable(refusal) => io.report(1, "fairprice: {system.unquoted_line(refusal.text())}")
      Problem(problem) => io.report(2, "fairprice: {system.unquoted_line(problem.text())}")
      BadFile(bad) => io.report(2, "fairprice: {bad.message}")
    }
  }

  io.write_stdout(text) catch e { return io.report(3, "fairprice: output was lost: {e}") }
  0
}
