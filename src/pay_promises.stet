// What must hold of her pay, her hours and her yarn, from what a member enters to a sale.

part of quote

import ./piece { has_a_band_of, has_a_stripe_of, holds_a_thread, length_of_a_thread }
import ./prices { Channel, Sale }
import ./units { Amount, Discount }
import ./warp { changes_at_stripes }

// Whether she gets all that's left of the buyer's money, and that pays for her hours at the rate.
spec fn pays_her_hours(sale: Sale, quote: Quote, collective: Collective) -> Bool {
  sale.weaver.units == sale.price.units - sale.collective.units - quote.yarn.cost.units
    and sale.weaver.units * 60 >= labor.minutes_in(quote.labor) * collective.hourly_rate.units
}

// The harm that must never happen, from what a member enters to what she takes home.
pub proof fn no_discount_underpays_her(
  piece: Piece,
  weaver: Weaver,
  collective: Collective,
  channel: Channel,
  discount: Discount,
) {
  claim if Quote.new(piece, weaver, collective) returns quote {
    if quote.prices.sell(channel, discount) returns sale { pays_her_hours(sale, quote, collective) }
  }
}

// The same for a price that's agreed with the buyer. Nor does she lose a sale that would pay her.
pub proof fn no_agreed_price_underpays_her(
  piece: Piece,
  weaver: Weaver,
  collective: Collective,
  price: Amount,
) {
  spec share = price.units * collective.share_percent.units / 10_000

  claim if Quote.new(piece, weaver, collective) returns quote {
    if quote.prices.sell_at(price) returns sale {
      sale.price == price
        and sale.collective.units == share
        and pays_her_hours(sale, quote, collective)
    } else {
      (price.units - share - quote.yarn.cost.units) * 60
        < labor.minutes_in(quote.labor) * collective.hourly_rate.units
    }
  }
}

// At the pace that she measured, her warping time is enough to wind every thread from end to end.
pub proof fn the_whole_warp_is_paid_for(piece: Piece, weaver: Weaver, collective: Collective) {
  // In millionths of a centimeter, so that nothing is rounded.
  spec thread = piece.length_cm.units * (10_000 + piece.warp_take_up_percent.units)
    + piece.extra_warp_cm.units * 10_000

  claim if weaver.timed_warp_cm is some(timed)
      and Quote.new(piece, weaver, collective) returns quote {
    quote.labor.warping * weaver.warp_threads_per_hour.units * timed.units * 100
      >= quote.threads.total * thread * 60
  }

  if weaver.timed_warp_cm is some(timed) and Quote.new(piece, weaver, collective) returns quote {
    wound = quote.threads.total * length_of_a_thread(piece)
    prove quote.labor.warping * weaver.warp_threads_per_hour.units * timed.units >= wound * 100 * 60
    prove wound * 10_000 >= quote.threads.total * thread
  }
}

// Saying what she timed herself on can only add to her hours, and only by warping.
pub proof fn a_timed_warp_only_adds_warping(piece: Piece, weaver: Weaver, collective: Collective) {
  spec without = Weaver { ..weaver, timed_warp_cm: none }

  claim if Quote.new(piece, weaver, collective) returns timed
      and Quote.new(piece, without, collective) returns untimed {
    timed.minutes >= untimed.minutes
      and timed.prices.wage >= untimed.prices.wage
      and timed.labor == Labor { ..untimed.labor, warping: timed.labor.warping }
  }

  if Quote.new(piece, weaver, collective) returns timed
      and Quote.new(piece, without, collective) returns untimed {
    prove timed.plan == untimed.plan
    prove timed.panels.count == untimed.panels.count
    labor.only_warping_grows(
      timed.labor,
      untimed.labor,
      piece,
      weaver,
      timed.panels.count,
      timed.threads.total,
      changes_to_wind(piece, timed.plan),
    )
  }
}

// However she enters her stripes, she has the time to cut and tie. In a plan, that's wherever two
// neighboring threads of a panel differ.
pub proof fn every_color_change_is_paid_for(piece: Piece, weaver: Weaver, collective: Collective) {
  claim if Quote.new(piece, weaver, collective) returns quote {
    changes = if quote.plan is some(winding) {
      winding.panels.sum(panel => plan.changes_along(plan.colors_of(panel.runs)))
    } else {
      changes_at_stripes(piece)
    }

    changes == 0
      or (weaver.color_changes_per_hour is some(speed)
        and quote.labor.color_changes * speed.units >= changes * 100 * 60)
  }

  if Quote.new(piece, weaver, collective) returns quote and quote.plan is some(winding) {
    prove every panel in winding.panels {
      plan.changes_along(plan.colors_of(panel.runs)) == max(panel.runs.size - 1, 0)
    } by {
      plan.each_later_run_is_a_change(panel.runs)
    }

    prove winding.panels.sum(panel => plan.changes_along(plan.colors_of(panel.runs)))
      == plan.changes_between_runs(winding)
  }
}

// Only a plan can show that the colors change at seams alone. So without one, however the changes
// are counted, a warp of two colors is never wound with no time for them.
pub proof fn a_second_color_takes_time(piece: Piece, weaver: Weaver, collective: Collective) {
  claim if Quote.new(piece, weaver, collective) returns quote
      and quote.plan is none
      and quote.threads.by_color.size >= 2 {
    quote.labor.color_changes >= 1
  }

  if Quote.new(piece, weaver, collective) returns quote
      and quote.plan is none
      and quote.threads.by_color is [first, second, ..] {
    accent = if first.color == piece.ground_color { second.color } else { first.color }
    prove accent != piece.ground_color and has_a_stripe_of(accent, piece)
    prove changes_at_stripes(piece) >= 1
  }
}

// Yarn that's left out would come out of her pay. So each color that she names has a price, and the
// quote pays for at least a meter of it.
pub proof fn no_color_goes_unpaid(
  piece: Piece,
  weaver: Weaver,
  collective: Collective,
  color: Str,
) {
  require color == piece.weft_color
    or has_a_stripe_of(color, piece)
    or has_a_band_of(color, piece)
    or if piece.layout is some(layout) {
      any section in sections.sections_of(layout, piece) {
        section.color.value == color and holds_a_thread(section.width.units, piece)
      }
    } else {
      color == piece.ground_color and threads.has_a_thread_of_ground(piece)
    }

  claim if Quote.new(piece, weaver, collective) returns quote {
    collective.yarns.get(color) is some(listed) and any bought in quote.yarn.purchases {
      bought.color == color
        and bought.meters >= 1
        and bought.cost.units * listed.meters >= bought.meters * listed.price.units
        and bought.cost <= quote.prices.yarn
    }
  }

  threads.every_stripe_can_be_warped(piece, color)
  threads.the_ground_can_be_warped(piece)
  if Quote.new(piece, weaver, collective) returns quote {
    if piece.layout is some(layout) and quote.plan is some(winding) {
      plan.every_section_can_be_warped(
        color,
        winding,
        quote.threads,
        sections.sections_of(layout, piece),
        piece,
        plan.widths_in(winding),
      )
    }

    yarn.every_use_takes_yarn(color, piece, quote.threads)
  }
}
