// Sets a piece's prices, and splits each sale. The collective takes its share of what the buyer
// pays, the yarn is repaid, and the weaver gets the rest, which is never less than her wage.

import ./collective { Collective }
import ./exact
import ./units { Amount, Count, Discount, Money, Percent, Share, whole }

pub type Channel = wholesale | retail

// Only this module can make or change one, so no caller can lower the wage or the lowest price.
pub type Prices {
  pub readonly yarn: Amount,
  pub readonly wage: Amount,  // her hours at the collective's rate
  pub readonly share_percent: Share,
  pub readonly lowest: Amount,
  pub readonly wholesale: Amount,
  pub readonly retail: Amount,
}
  claim 0 < @lowest <= @wholesale <= @retail
  // The lowest price pays for the yarn and the wage, and a centavo less wouldn't.
  claim after_share(@lowest.units, @share_percent) >= @yarn.units + @wage.units
  claim after_share(@lowest.units - 1, @share_percent) < @yarn.units + @wage.units

// Where the buyer's money goes.
pub data Sale { price: Amount, yarn: Amount, collective: Amount, weaver: Amount }

// A sale that was refused, with the best offer that the buyer could have had.
pub type Unaffordable = price_too_low(lowest: Amount) | discount_too_large(largest: Discount)

pub Unaffordable is Shown {
  fn text(self) -> Text {
    match self {
      :price_too_low(lowest) =>
        "that would cut into the weaver's wage: the lowest price is {lowest}"
      :discount_too_large(largest) =>
        "that would cut into the weaver's wage: the largest discount is {largest}%"
    }
  }
}

spec fn after_share(price: Int, share: Share) -> Int { price - price * share.units / 10_000 }

spec fn is_marked_up(price: Amount, base: Amount, markup: Percent) -> Bool {
  (price.units - 1) * 10_000 < base.units * (10_000 + markup.units) <= price.units * 10_000
}

// Whether these are the prices for that much work, on the collective's terms.
pub spec fn follows_the_terms(prices: Prices, minutes: Int, collective: Collective) -> Bool {
  (prices.wage.units - 1) * 60 < minutes * collective.hourly_rate.units <= prices.wage.units * 60
    and prices.share_percent == collective.share_percent
    and is_marked_up(prices.wholesale, prices.lowest, collective.wholesale_markup_percent)
    and is_marked_up(prices.retail, prices.wholesale, collective.retail_markup_percent)
}

internal fn Prices.new(yarn: Amount, minutes: Count, collective: Collective) -> Prices {
  claim succeeds or fails :too_large
  claim if succeeds {
    result.yarn == yarn and follows_the_terms(result, minutes, collective)
  }

  wage = exact.scale_up(minutes, collective.hourly_rate.units, 60)
  lowest = lowest_price(exact.add(yarn.units, wage), collective.share_percent)
  wholesale = exact.increase(lowest, collective.wholesale_markup_percent)
  retail = exact.increase(wholesale, collective.retail_markup_percent)
  Prices {
    yarn,
    wage: Money.units(wage),
    share_percent: collective.share_percent,
    lowest: Money.units(lowest),
    wholesale: Money.units(wholesale),
    retail: Money.units(retail),
  }
}

// The share is rounded down, so a price will do once its exact remainder is above costs - 1.
fn lowest_price(costs: Count, share: Share) -> Count {
  claim if succeeds {
    after_share(result - 1, share) < costs <= after_share(result, share)
  }

  exact.add(exact.scale_down(costs - 1, whole, whole - share.units), 1)
}

pub fn Prices.list_price(self, channel: Channel) -> Amount {
  // The claims about discounts rest on this function, so it has one of its own.
  claim result == if channel is :retail { @retail } else { @wholesale }

  match channel {
    :wholesale => @wholesale
    :retail => @retail
  }
}

// Splits a price that was agreed with the buyer.
pub fn Prices.sell_at(self, price: Amount) -> Sale fails Unaffordable {
  claim never panics
  claim fails == (after_share(price.units, @share_percent) < @yarn.units + @wage.units)
  claim if fails Unaffordable(refusal) { refusal == :price_too_low(@lowest) }
  claim if succeeds { result.price == price and is_fair(result, self) }

  if price < @lowest { fail :price_too_low(@lowest) }

  collective = part_of(price, @share_percent)
  Sale { price, yarn: @yarn, collective, weaver: price - collective - @yarn }
}

spec fn is_fair(sale: Sale, prices: Prices) -> Bool {
  sale.weaver >= prices.wage
    and sale.yarn == prices.yarn
    and sale.collective.units == sale.price.units * prices.share_percent.units / 10_000
    and sale.yarn.units + sale.collective.units + sale.weaver.units == sale.price.units
}

// It's affordable before any rounding, so it's safe to work out on a calculator at the market.
pub fn Prices.largest_discount(self, channel: Channel) -> Discount {
  spec price = @list_price(channel).units

  claim price * (10_000 - result.units) >= @lowest.units * 10_000
  claim price * (10_000 - result.units - 1) < @lowest.units * 10_000

  listed = @list_price(channel).units
  Percent.units(Int(i128(listed - @lowest.units) * whole / listed))
}

// Splits a sale at the channel's price, less a discount.
pub fn Prices.sell(self, channel: Channel, discount: Discount = 0) -> Sale fails Unaffordable {
  spec price = @list_price(channel).units

  claim never panics
  claim fails == (discount > @largest_discount(channel))
  claim if fails Unaffordable(refusal) {
    refusal == :discount_too_large(@largest_discount(channel))
  }

  claim if succeeds {
    result.price.units == price - price * discount.units / 10_000
  }

  claim if succeeds { is_fair(result, self) }

  largest = @largest_discount(channel)
  if discount > largest { fail :discount_too_large(largest) }

  listed = @list_price(channel)
  @sell_at(listed - part_of(listed, discount))
}

// Rounds down, so that the odd centavo of a share or a discount stays with the weaver.
fn part_of(amount: Amount, percent: Discount) -> Amount {
  Money.units(Int(i128(amount.units) * percent.units / whole))
}
