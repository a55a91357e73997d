// The warping plan that the command prints for a piece with a layout.

import fairprice { Count, Layout }
import server/scenarios
import ./helpers {
  borders, cloth, group_of, has_row, huipil, laid_out_huipil, lowest_price, motif, price, refusal,
  tables, with_limit,
}

fn pinstripes(repeat: Count) -> Layout {
  Layout { mirrored: true, groups: [group_of([("red", 0.1), ("white", 0.1)], repeat)] }
}

test "a piece without a layout has no plan" with scenarios {
  expect price(huipil).stdout == """
    Panels           count
      30.00 cm wide      3

    Warp     threads
      red        432
      añil       230
      white     1498
      total     2160

    Yarn     meters   cost
      red       844  10.55
      añil      503  11.92
      white    3558  32.78
      gold      273   9.90
      total          65.15

    Work                hours     wage
      warping            3:36
      color changes      0:54
      loom setup         6:00
      plain weave       28:22
      pattern: birds    43:12
      pattern: zigzag   10:00
      joining            5:47
      finishing          2:30
      total            100:21  1655.78

    Prices         price   yarn  collective   weaver
      lowest     1955.60  65.15      234.67  1655.78
      wholesale  2248.94  65.15      269.87  1913.92
      retail     3598.31  65.15      431.79  3101.37

    Largest discount
      wholesale       13.04%
      retail          45.65%

    """
}

test "a huipil with a layout gets a plan, and pays for its color changes" with scenarios {
  quote = price(laid_out_huipil)
  expect tables(quote, "Warp") == ["white 1500, añil 228, red 432, total 2160"]

  panel = "white 101, {motif}, white 202, {motif}, white 101, total 720"
  expect tables(quote, "Panel") == [panel, panel, panel]
  for number in 1..=3 {
    expect has_row(quote, "Panel {number}: 30.00 x 153.40 cm threads")
  }

  expect has_row(quote, "añil 499 11.82")
  expect has_row(quote, "total 65.07")
  expect has_row(quote, "color changes 0:54")
  expect has_row(quote, "total 100:21 1655.78")
  expect has_row(quote, "lowest 1955.51 65.07 234.66 1655.78")
  expect has_row(quote, "wholesale 2248.84 65.07 269.86 1913.91")
  expect has_row(quote, "retail 3598.15 65.07 431.77 3101.31")
  expect price(laid_out_huipil, options: "--offer 1955.50")
    == refusal(1, "that would cut into the weaver's wage: the lowest price is 1955.51")
}

test "a stripe that a seam cuts is wound in both panels" with scenarios {
  quote = price(laid_out_huipil, with_limit(25))
  first = "white 101, {motif}, white 202, añil 19, white 24, red 36, total 540"
  second = "red 36, white 24, añil 19, white 202, {motif}, white 101, total 540"
  expect tables(quote, "Panel") == [first, second, first, second]
  expect has_row(quote, "color changes 0:54")
  expect lowest_price(quote) == "2224.56"
}

test "a border is on both edges only if it's mirrored" with scenarios {
  left = "red 22, gold 5, añil 10, gold 5, añil 10, white 199, total 251"
  right = "white 198, añil 10, gold 5, añil 10, gold 5, red 22, total 250"
  mirrored = price(cloth(50.1, borders()))
  expect has_row(mirrored, "Panel 1: 25.05 x 110.00 cm threads")
  expect tables(mirrored, "Panel") == [left, right]
  expect has_row(mirrored, "color changes 0:15")
  expect lowest_price(mirrored) == "319.18"

  one_sided = price(cloth(50.1, borders(mirrored: false)))
  expect tables(one_sided, "Panel") == [left, "white 250, total 250"]
  expect has_row(one_sided, "color changes 0:08")
  expect lowest_price(one_sided) == "316.13"
}

test "a ground that gets no thread is listed, and takes no color change" with scenarios {
  layout = Layout { mirrored: true, groups: [group_of([("añil", 1), ("red", 3.98)])] }
  quote = price(cloth(10, layout))
  expect tables(quote, "Warp") == ["añil 20, red 80, white 0, total 100"]
  expect tables(quote, "Panel") == ["añil 10, red 80, añil 10, total 100"]
  expect has_row(quote, "color changes 0:03")
  expect lowest_price(quote) == "129.52"
}

test "a layout may have 10,000 stripes in 100 panels, and no more of either" with scenarios {
  expect price(cloth(1001, pinstripes(repeat: 2501)))
    == refusal(2, "the layout has more than 10,000 stripes in all")

  piece = cloth(1000, pinstripes(repeat: 2500))
  expect price(piece, with_limit(9.99)) == refusal(2, "the layout takes more than 100 panels")

  largest = price(piece, with_limit(10))
  expect tables(largest, "Panel")
    == List.filled(50, "{"red 1, white 1, ".repeat(50)}total 100")
      + List.filled(50, "{"white 1, red 1, ".repeat(50)}total 100")
  expect has_row(largest, "color changes 247:30")
  expect lowest_price(largest) == "21557.78"
}
