// How the command reads its three files, and what it says of a mistake in one.

import fairprice { Layout, Piece }
import json
import server/scenarios
import ./helpers {
  borders, cloth, collective_file, huipil, huipil_file, laid_out_file, laid_out_huipil, price,
  price_files, refusal, weaver_file,
}

const bordered_file = """
  \{
    "width_cm": 50.1, "length_cm": 100, "warp_threads_per_cm": 10, "weft_rows_per_cm": 5,
    "warp_take_up_percent": 10, "extra_warp_cm": 40, "layout": \{ "mirrored": true, "groups": [
    \{ "stripes": [\{ "color": "red", "width_cm": 2.25 }] },
    \{ "repeat": 2, "stripes": [
      \{ "color": "gold", "width_cm": 0.5 }, \{ "color": "añil", "width_cm": 1 }
    ] }], "whole_stripes": false },
    "ground_color": "white", "weft_color": "white"
  }
  """

// This edits the text, since no record could hold these mistakes, and a refusal may give their
// line.
fn edited(file: Str, from: Str, to: Str) -> Text {
  expect file.count(from) == 1
  file.replace(from, to)
}

fn with_value(file: Str, field: Str, from: Str, to: Str) -> Text {
  edited(file, "\"{field}\": {from}", "\"{field}\": {to}")
}

test "a field is read by its name, and one that's left out has its default" with scenarios {
  expect price_files(huipil_file) == price(huipil)
  expect price_files(laid_out_file) == price(laid_out_huipil)
  expect price_files(bordered_file) == price(Piece { ..cloth(50.1, borders()), extra_warp_cm: 40 })
  expect price_files(edited(bordered_file, `"mirrored": true,`, ""))
    == price(Piece { ..cloth(50.1, borders(mirrored: false)), extra_warp_cm: 40 })

  plain = cloth(100, Layout {})
  in_full = `{"mirrored":false,"groups":[],"whole_stripes":false}`
  for written in [`{}`, `{ "groups": [] }`] {
    expect price_files(edited(json.encode(plain), in_full, written)) == price(plain)
  }
}

test "a mistake in the piece's file is named" with scenarios {
  expect price_files(edited(huipil_file, `"bands"`, `"band"`))
    == refusal(2, "piece: line 13: band isn't allowed here. Did you mean bands?")
  expect price_files(with_value(huipil_file, "colors", `["gold"]`, "[]"))
    == refusal(2, `piece: "bands[1].colors": needs at least one color`)
  expect price_files(with_value(huipil_file, "width_cm", "0.8", "0.825"))
    == refusal(2, `piece: "stripes[1].width_cm": must have at most 2 digits after the point`)
}

test "a mistake in a layout is named" with scenarios {
  expect price_files(with_value(bordered_file, "repeat", "2", "0"))
    == refusal(2, `piece: "layout.groups[1].repeat": must be at least 1`)
  expect price_files(edited(bordered_file, "] }],", `] }, { "stripes": [] }],`))
    == refusal(2, `piece: "layout.groups[2].stripes": needs at least one stripe`)
  expect price_files(with_value(bordered_file, "width_cm", "2.25", `2.25, "count": 2`)) == refusal(
    2,
    `piece: "layout.groups[0].stripes[0]": line 4: the name at column 53 isn't allowed here`,
  )
  expect price_files(with_value(bordered_file, "whole_stripes", "false", `"yes"`))
    == refusal(2, `piece: "layout.whole_stripes": must be true or false`)
}

test "a mistake in the weaver's file is named" with scenarios {
  (field, from, to, message) = each(
    ("max_panel_width_cm", "42", "0", `"max_panel_width_cm": must be more than 0`),
    ("birds", "30", "0", `"pattern_cm2_per_hour.*, line 8": must be more than 0`),
    ("color_changes_per_hour", "40", "0", `"color_changes_per_hour": must be more than 0`),
    ("timed_warp_cm", "160", "0", `"timed_warp_cm": must be more than 0`),
    ("timed_warp_cm", "160", "-5", `"timed_warp_cm": must be more than 0`),
    (
      "timed_warp_cm",
      "160",
      "100.005",
      `"timed_warp_cm": must have at most 2 digits after the point`,
    ),
  )

  expect price_files(weaver: with_value(weaver_file, field, from, to))
    == refusal(2, "weaver: {message}")
}

test "a mistake in the collective's file is named" with scenarios {
  expect price_files(collective: with_value(collective_file, "hourly_rate", "16.50", "0"))
    == refusal(2, `collective: "hourly_rate": must be more than 0`)
  expect price_files(collective: with_value(collective_file, "share_percent", "12", "100"))
    == refusal(2, `collective: "share_percent": must be at least 0 and less than 100`)
  expect price_files(collective: edited(collective_file, `"red"`, `"white"`))
    == refusal(2, `collective: "yarns.*, line 9": appears twice`)
}
