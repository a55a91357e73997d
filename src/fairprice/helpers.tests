// What the command's tests share: its inputs, a way to run it, and ways to read what it prints.

import fairprice { Collective, Count, Layout, LayoutStripe, Length, Piece, StripeGroup, Weaver }
import json
import server/scenarios { CommandResult }
import ./main { run_on }

// The files in examples/, as they're written.
pub const huipil_file: Str = embed "../../examples/huipil.json"
pub const laid_out_file: Str = embed "../../examples/huipil-layout.json"
pub const weaver_file: Str = embed "../../examples/weaver.json"
pub const collective_file: Str = embed "../../examples/collective.json"

// What they hold. The weaver's limit is 42 cm.
pub const huipil = json.decode_strict<Piece>(huipil_file)
pub const laid_out_huipil = json.decode_strict<Piece>(laid_out_file)
pub const sample_weaver = json.decode_strict<Weaver>(weaver_file)
pub const sample_collective = json.decode_strict<Collective>(collective_file)

// The runs that each of the laid-out huipil's six repeats has, inside its white margins.
pub const motif = "añil 19, white 24, red 72, white 24, añil 19"

pub const without_change_speed = Weaver { ..sample_weaver, color_changes_per_hour: none }

pub fn with_limit(max_panel_width_cm: Length) -> Weaver {
  Weaver { ..sample_weaver, max_panel_width_cm }
}

pub fn cloth(width_cm: Length, layout: Layout? = none) -> Piece {
  Piece {
    width_cm,
    length_cm: 100,
    warp_threads_per_cm: 10,
    weft_rows_per_cm: 5,
    warp_take_up_percent: 10,
    ground_color: "white",
    weft_color: "white",
    layout,
  }
}

pub fn group_of(stripes: [(Str, Length)], repeat: Count = 1) -> StripeGroup {
  StripeGroup {
    stripes: stripes.map(((color, width_cm)) => LayoutStripe { color, width_cm }),
    repeat,
  }
}

pub fn borders(mirrored: Bool = true) -> Layout {
  groups = [group_of([("red", 2.25)]), group_of([("gold", 0.5), ("añil", 1)], repeat: 2)]
  Layout { mirrored, groups }
}

// A field that's none is left out of its file.
pub fn price(
  piece: Piece,
  weaver: Weaver = sample_weaver,
  collective: Collective = sample_collective,
  options: Str = "",
) -> CommandResult {
  price_files(json.encode(piece), json.encode(weaver), json.encode(collective), options)
}

pub fn price_files(
  piece: Str = huipil_file,
  weaver: Str = weaver_file,
  collective: Str = collective_file,
  options: Str = "",
) -> CommandResult {
  files: [(Str, [u8])] = [("piece", piece), ("weaver", weaver), ("collective", collective)]
  run_on(files, "piece --weaver weaver --collective collective {options}")
}

pub fn refusal(exit_code: u8, message: Str) -> CommandResult {
  CommandResult { exit_code, stderr: "fairprice: {message}\n" }
}

pub const no_speed_for_changes =
  refusal(2, `the piece has color changes, and the weaver has no "color_changes_per_hour"`)

// The rows of each table whose heading starts with this word, as in "red 22, white 8, total 30".
pub fn tables(outcome: CommandResult, title: Str) -> List<Text> {
  outcome.stdout.split_text("\n\n")
    .filter(text => text.starts_with("{title} "))
    .map(text => text.lines()[1..].map(line => line.words().list().join(" ")).join(", "))
}

// Whether the report has this row, however its columns are padded.
pub fn has_row(outcome: CommandResult, row: Str) -> Bool {
  outcome.stdout.lines().any(line => line.words().list().join(" ") == row)
}

pub fn lowest_price(outcome: CommandResult) -> Text {
  tables(outcome, "Prices")[0].words().list()[1]
}
