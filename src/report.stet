// Lays out a quote as plain text, for a weaver to read.

import unicode
import ./plan { Plan }
import ./prices { Channel, Prices, Sale }
import ./quote { Quote }
import ./units { Minutes }

// More than a terminal's line holds, so no name that could be laid out is cut.
const max_name_bytes = 100

pub fn describe(quote: Quote) -> Text {
  claim never panics

  var tables: List<Text> = [panels_table(quote), warp_table(quote)]
  if quote.plan is some(plan) { tables.append(plan_tables(plan)) }
  tables.append([
    yarn_table(quote),
    work_table(quote),
    prices_table(quote.prices),
    discounts_table(quote.prices),
  ])

  tables.join("\n")
}

pub fn describe_sale(sale: Sale) -> Text {
  claim never panics

  tabulate([sale_heading("Sale"), sale_row("agreed", sale)])
}

fn panels_table(quote: Quote) -> Text {
  var rows: List<List<Text>> = [["Panels", "count"]]
  for group in quote.panels.groups { rows.push(["  {group.width} cm wide", "{group.count}"]) }
  tabulate(rows)
}

fn warp_table(quote: Quote) -> Text {
  var rows: List<List<Text>> = [["Warp", "threads"]]
  for each in quote.threads.by_color { rows.push(["  {shortened(each.color)}", "{each.threads}"]) }
  rows.push(["  total", "{quote.threads.total}"])
  tabulate(rows)
}

fn plan_tables(plan: Plan) -> List<Text> {
  var tables = List<Text>()
  for at, panel in plan.panels {
    title = "Panel {at + 1}: {panel.width} x {plan.thread_length} cm"
    var rows: List<List<Text>> = [[title, "threads"]]
    for run in panel.runs { rows.push(["  {shortened(run.color)}", "{run.threads}"]) }
    rows.push(["  total", "{panel.threads}"])
    tables.push(tabulate(rows))
  }

  tables
}

fn yarn_table(quote: Quote) -> Text {
  var rows: List<List<Text>> = [["Yarn", "meters", "cost"]]
  for each in quote.yarn.purchases {
    rows.push(["  {shortened(each.color)}", "{each.meters}", "{each.cost}"])
  }

  rows.push(["  total", "", "{quote.yarn.cost}"])
  tabulate(rows)
}

fn work_table(quote: Quote) -> Text {
  labor = quote.labor
  var rows: List<List<Text>> = [["Work", "hours", "wage"], ["  warping", hours(labor.warping)]]
  if labor.color_changes > 0 { rows.push(["  color changes", hours(labor.color_changes)]) }
  rows.push(["  loom setup", hours(labor.setup)])
  rows.push(["  plain weave", hours(labor.weaving)])
  for band in labor.patterns {
    rows.push(["  pattern: {shortened(band.pattern)}", hours(band.minutes)])
  }

  rows.push(["  joining", hours(labor.joining)])
  rows.push(["  finishing", hours(labor.finishing)])
  rows.push(["  total", hours(quote.minutes), "{quote.prices.wage}"])
  tabulate(rows)
}

fn prices_table(prices: Prices) -> Text {
  var rows = List<List<Text>>()
  rows.push(sale_heading("Prices"))
  named = [("lowest", prices.lowest), ("wholesale", prices.wholesale), ("retail", prices.retail)]
  for (name, price) in named {
    sale = prices.sell_at(price) catch _ { panic("no quoted price is below the lowest") }
    rows.push(sale_row(name, sale))
  }

  tabulate(rows)
}

fn discounts_table(prices: Prices) -> Text {
  var rows: List<List<Text>> = [["Largest discount"]]
  for channel in Channel.all {
    rows.push(["  {channel.name}", "{prices.largest_discount(channel)}%"])
  }

  tabulate(rows)
}

fn sale_heading(title: Str) -> List<Text> { [title, "price", "yarn", "collective", "weaver"] }

fn sale_row(name: Str, sale: Sale) -> List<Text> {
  ["  {name}", "{sale.price}", "{sale.yarn}", "{sale.collective}", "{sale.weaver}"]
}

// Every row of a table is padded to its longest name, so one name could make a report huge.
fn shortened(name: Str) -> Text {
  if name.size <= max_name_bytes { name } else { "{name.first_bytes(max_name_bytes)}…" }
}

fn hours(minutes: Minutes) -> Text { "{minutes / 60}:{(minutes % 60).zero_pad(2)}" }

fn tabulate(rows: [List<Text>]) -> Text {
  unicode.format_table(rows, [:left, :right, :right, :right, :right])
}
