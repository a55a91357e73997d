import ./samples { sample_collective }

// Ten hours at 20.00, and 40.00 of yarn.
fn sample_prices() -> Prices { Prices.new(40, 600, sample_collective()) }

test "the markups build on the lowest price that pays the weaver" {
  prices = sample_prices()
  expect prices.wage == 200
  expect prices.lowest == 299.99  // 20% of that is 59.998, which is rounded down.
  expect prices.wholesale == 374.99
  expect prices.retail == 749.98
}

test "the weaver gets all that's left after the share and the yarn" {
  expect sample_prices().sell(:retail)
    == Sale { price: 749.98, yarn: 40, collective: 149.99, weaver: 559.99 }
  expect sample_prices().sell(:wholesale, 10)
    == Sale { price: 337.50, yarn: 40, collective: 67.50, weaver: 230 }
}

test "the largest discount is given, and a larger one is refused" {
  prices = sample_prices()
  expect prices.largest_discount(:wholesale) == 20
  expect prices.largest_discount(:retail) == 60
  expect prices.sell(:retail, 60).weaver == 200
  expect prices.sell(:retail, each(60.01, 100)) fails :discount_too_large(60)
}

test "a buyer can haggle down to the lowest price, and not a centavo further" {
  expect sample_prices().sell_at(299.99).weaver == 200
  expect sample_prices().sell_at(each(299.98, 0)) fails :price_too_low(299.99)
}

test "with no markup there's no discount" {
  collective = Collective { ..sample_collective(), wholesale_markup_percent: 0 }
  prices = Prices.new(40, 600, collective)
  expect prices.sell(:wholesale).weaver == 200
  expect prices.sell(:wholesale, 0.01) fails :discount_too_large(0)
}

test "a minute at the smallest rate still earns a centavo, whatever the share" {
  share_percent: Share = each(0, 99.99)
  collective = Collective { ..sample_collective(), hourly_rate: 0.01, share_percent }
  expect Prices.new(0, 1, collective).sell_at(0.01).weaver == 0.01
}

test "a price that would overflow is refused" {
  // The first overflows at a markup, and the second at the collective's share.
  yarn = Money.units(each(Int.max_value() / 2, Int.max_value() / 10 * 9))
  expect Prices.new(yarn, 600, sample_collective()) fails :too_large
}
