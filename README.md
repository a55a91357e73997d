# Fair Price for Handweaving

This is a library, with a small command, that prices a textile woven on a backstrap loom. It's for a
weavers' collective that wants each price to pay for all of the work in a piece. A member describes the
piece and her own pace. The library divides the piece into panels that fit her loom, works out its yarn
and her hours, and gives wholesale and retail prices and the largest discount on each.

Her **wage** is her hours at the collective's rate. In each sale the collective takes its percentage
of what the buyer pays, the yarn is repaid, and she gets the rest. The **lowest price** is the one that
leaves her just her wage. Wholesale is a markup on that, retail is a markup on wholesale, and no sale
may go below the lowest price.

## Pricing a piece
The command reads three JSON files, which describe the [piece](examples/huipil.json), the
[weaver](examples/weaver.json) and the [collective](examples/collective.json). To build it and price
the sample huipil, run these two lines in this folder:

    stet build src/fairprice/main.stet -o tmp/fairprice
    tmp/fairprice examples/huipil.json --weaver examples/weaver.json --collective examples/collective.json

It prints this quote:

    Panels           count
      30.00 cm wide      3

    Warp     threads
      red        432
      añil       230
      white     1498
      total     2160

    Yarn     meters   cost
      red       844  10.55
      añil      503  11.92
      white    3558  32.78
      gold      273   9.90
      total          65.15

    Work                hours     wage
      warping            3:36
      color changes      0:54
      loom setup         6:00
      plain weave       28:22
      pattern: birds    43:12
      pattern: zigzag   10:00
      joining            5:47
      finishing          2:30
      total            100:21  1655.78

    Prices         price   yarn  collective   weaver
      lowest     1955.60  65.15      234.67  1655.78
      wholesale  2248.94  65.15      269.87  1913.92
      retail     3598.31  65.15      431.79  3101.37

    Largest discount
      wholesale       13.04%
      retail          45.65%

To see who gets what in one sale, add `--discount 20` for 20% off retail, `--discount 10 --wholesale`
for 10% off wholesale, or `--offer 2500` for a price that's agreed with the buyer. The command exits
with 1 if that sale would underpay her. It exits with 2 for a mistake in the input, such as an option
that's given twice, and with 3 if the quote couldn't be written.

To price your own piece, copy the three files and put in your own figures, since theirs are made up.
**Read the [warnings](#warnings) first,** because some entries can underpay her without being refused.
[The three files](#the-three-files) explains each field, and [The library](#the-library) says how to
price a piece from your own program.

## What's proved, and what's tested
A piece may have a **layout**, which gives the order of its stripes. Its quote then has a **plan** of the
runs of color to wind for each panel. A layout may ask for `whole_stripes`, which keeps the seams out of
its stripes. The **ground** is the warp where there's no stripe.

### What's proved
These are proved of every quote that `Quote.new` makes, and of its refusals. That a sound piece does
get a quote is only tested, since the proofs let any piece be refused as "too large".
- **Her pay.** No discount or agreed price leaves the weaver less than her hours at the collective's
  rate. The yarn, the collective's share and her pay add up to exactly what the buyer pays.
- **Her hours.** Warping, setting up, weaving, each band, joining and finishing each get the time that
  they take at her stated speeds, rounded up to a whole minute, and no more. So do color changes:
  those in the plan, or with `stripes`, two for each stripe that isn't the ground's color.
- **A long warp.** If she gives `timed_warp_cm`, her warping time is enough to wind the whole length
  of every thread at the pace that she measured. Giving it never lowers her hours or her wage, and
  changes no task's time but warping.
- **Panels.** None is wider than her limit, they add up to the piece's width, and fewer wouldn't do.
  With `whole_stripes`, that means that fewer would be too wide or would cut a stripe.
- **Threads.** The counts are whole numbers, and those by color add up to the total. Each color of
  the warp is listed once. Without a layout, each color is less than one thread from its exact part
  by width, and has at least one thread for each of its stripes.
- **The plan** is the warp that's priced: its runs add up to the total, and each color's runs add up
  to the count that its yarn is bought for. No run is empty, or has the color of the one before it in
  its panel. The quote lists the same panels as the plan, with each width once, widest first.
- **A layout.** Each thread goes to the stripe or ground, and the panel, that holds its center. Each
  stripe, each panel and the ground is at most one thread from its part by width. Every stripe gets a
  thread, in her order, and a mirrored warp's colors read the same from either edge. Wherever two
  neighboring threads of a panel differ in color, she's paid for a change.
- **Seams.** With `whole_stripes`, no seam cuts a stripe as she entered it, and the two threads that
  meet at a seam never share a color, unless it's the ground's.
- **Moving seams.** If some choice of edges fits her limit, a seam that would have cut a stripe moves
  to an edge of it, and the others stay. Each takes the [nearer edge](#keeping-stripes-whole), if all
  the panels then fit. Wherever the seams go, neither the yarn nor the color of any thread changes.
- **Room for whole stripes.** If 100 panels or fewer can fit her limit and keep every stripe whole, a
  piece with `whole_stripes` isn't refused for lack of room, and it gets the fewest that do.
- **Yarn.** Each color is bought once. Its meters are what the warp, the weft and the bands take of
  it, with the waste, and its cost is at the collective's price. Both are rounded up, to a meter and a
  centavo. Every color in the weft, a stripe or a band gets at least a meter, and so does the ground
  if the stripes leave room for one thread of it.
- **Prices.** The markups are the collective's, to the centavo. A price is refused only if it would
  underpay her. Every discount up to the largest is given, and a larger one would go below the
  lowest price before rounding. A refusal names that lowest price, or that largest discount.
- **Refusals.** A piece is refused if its stripes or bands don't fit, a stripe is narrower than a
  thread, a pattern or a yarn that it uses has no speed or price, or it has color changes that she has
  no speed for. A layout is also refused if it comes with `stripes`, has too many stripes or panels,
  or asks for `whole_stripes` with a stripe that's wider than her limit. If a refusal gives one of those
  reasons, that reason is true. So a ground that the stripes cover is never called unpriced.
- **No crashes.** The arithmetic never overflows. Making a quote, splitting a sale and laying
  either out as text can't panic.
- **The command.** If it works out a sale, that's at the price that its options ask for.

### What's only tested
- The refusal that "the numbers are too large" is kept for absurd pieces. Generated pieces of up to
  4 m, without a layout, are priced just as a separate, plain model prices them. One of 10 m by 100 m
  is priced too, with extreme speeds, prices and markups all at once, and so is the largest layout.
- Without a layout, the threads that are left over in rounding go where NOTES.md says, and the colors are
  listed in order. Generated warps are compared with a model that deals the threads out one at a time.
- A plan's wider panels are on the left before any seam moves, and a layout's colors are listed in
  order. Generated layouts are compared with a model that places one thread at a time.
- When the nearer edges don't all fit, or no choice of edges does, each seam goes just where
  [Keeping stripes whole](#keeping-stripes-whole) says. Generated layouts are compared with a model that
  tries every choice and every place.
- The leftmost stripe that's too wide is the one named, even if the piece also takes more than 100
  panels.
- The command reads the files and its options as they're written, passes on the library's answer and
  exits with the right code.
- The report, the text of a refusal and examples/runner.stet have the right words and figures.
- The example of [reading the files](#reading-the-files) runs in a new project, and refuses a
  misspelled field.

### Beyond the proofs and tests
It's checked at run time that each number is in its range, that a group has a stripe and that a band
has a color. The command refuses a bad value with exit 2. A program that passes one to the library, such
as a discount of 101%, panics at that line and gets no `Problem`, so check what people enter first.

Nothing here can check that the speeds and prices which were entered are true, or that the formulas
for yarn and time match a real loom.

## Warnings
- **A row's time ignores its width, and a pattern's ignores its strands.** So time your rows on your
  widest panel, and each pattern with the most strands that you use, or you may be underpaid.
- **A yarn's `price` may be 0, but that's for donated yarn alone.** Yarn that was bought and is priced
  at 0 comes out of the weaver's pay.
- **The names of colors and patterns are matched exactly.** If a name is refused though it looks right,
  copy it from one file to the other, since a letter such as ñ can be stored in two ways.
- **`stripes` can count too many color changes,** as when a stripe is at the edge of a panel or beside
  another stripe. A [layout](#a-warping-plan) gives the exact number.
- **In a layout, equal stripes may differ by a thread, and very fine stripes can leave a color 31% from
  its part.** On a cloth that's 30 cm wide, at 24 threads to the cm, red 0.06 and white 0.19 repeated 120
  times give red 120 threads, where its part is 172.8. To avoid both, make the piece and every stripe a
  whole number of threads wide, so that each width times `warp_threads_per_cm` is a whole number. At 24
  threads to the cm, use multiples of 0.25 cm.
- **A panel has no least width,** so check the plan for one that's too narrow to weave. With
  [`whole_stripes`](#keeping-stripes-whole) and a limit of 42, a cloth that's 43 cm wide, with white 1,
  red 41 and white 1, gets panels of 1.00 and 42.00 cm.
- **A program that reads the files with `json.decode` can lose a misspelled field.** Use
  `json.decode_strict`, as [Reading the files](#reading-the-files) shows.

## The three files
A value in parentheses is what a field has if you leave it out. [NOTES.md](NOTES.md) has the rules that
this page doesn't give, such as how each figure is rounded.

| File | Field | Meaning |
|-|-|-|
| Piece | `width_cm`, `length_cm` | Finished size. The warp runs along the length |
| | `warp_threads_per_cm`, `weft_rows_per_cm` | Density of the finished cloth |
| | `warp_take_up_percent` | How much longer a warp thread is than the cloth |
| | `ground_color`, `weft_color` | The warp where there's no stripe, and the plain weft |
| | `stripes` (optional) | Each has a `color`, a `width_cm` and a `count` (1) |
| | `layout` (optional) | In place of `stripes`, to get a [warping plan](#a-warping-plan). It has `mirrored` (false), [`whole_stripes`](#keeping-stripes-whole) (false) and `groups`. A group has a `repeat` (1) and `stripes`, each with a `color` and a `width_cm` |
| | `bands` (optional) | Each crosses the whole width, and has a `pattern`, `colors` that share its yarn equally, a `length_cm`, a `count` (1), `strands` in each row (1) and a `coverage_percent` (100) |
| | `extra_warp_cm` (0), `finishing_minutes` (0) | Fringe on each thread, and time for washing, knotting or a neckline |
| Weaver | `max_panel_width_cm` | The widest finished panel that she weaves |
| | `warp_threads_per_hour`, `setup_minutes_per_panel`, `rows_per_hour`, `seam_cm_per_hour` | Her pace at warping, setting up the loom, plain weave and joining |
| | `timed_warp_cm` (optional) | The length of one thread of the warp on which she measured `warp_threads_per_hour`. If a piece's threads are longer, with their take-up and extra warp, warping takes longer in proportion. If they aren't, or this is left out, it's timed by the thread alone |
| | `color_changes_per_hour` (optional) | Her pace at cutting and tying as she winds. It's needed if the piece has a [color change](#color-changes), and `timed_warp_cm` doesn't affect it |
| | `pattern_cm2_per_hour` (optional) | By pattern, the area that she fills in an hour. This time is added to the plain weave's |
| Collective | `hourly_rate`, `share_percent` | Her rate, and its share of what the buyer pays |
| | `wholesale_markup_percent`, `retail_markup_percent` | On the lowest price, and on the wholesale price |
| | `yarns`, `yarn_waste_percent` | By color, the `meters` in a skein and its `price`, and an allowance for waste |

### Color changes
She's paid for cutting and tying wherever the warp changes color. `stripes` give no order, so every
stripe, with its `count`, is two color changes, unless it's the ground's color. The huipil's 18 stripes
make 36, which take 0:54.

### A warping plan
A piece that gives a `layout` in place of `stripes` gets a plan for winding each panel.
[examples/huipil-layout.json](examples/huipil-layout.json) is the same huipil, with:

    "layout": { "groups": [
      { "repeat": 6, "stripes": [
        { "color": "white", "width_cm": 4.2 },
        { "color": "añil", "width_cm": 0.8 },
        { "color": "white", "width_cm": 1 },
        { "color": "red", "width_cm": 3 },
        { "color": "white", "width_cm": 1 },
        { "color": "añil", "width_cm": 0.8 },
        { "color": "white", "width_cm": 4.2 }
      ] }
    ] }

The groups run from the left edge, and ground fills what's left on the right. With
`"mirrored": true`, the same stripes also run inward from the right edge, and ground fills the middle.
A layout may have 10,000 stripes once repeated and mirrored, in up to 100 panels.

    tmp/fairprice examples/huipil-layout.json --weaver examples/weaver.json --collective examples/collective.json

After Warp, that prints a table for each of the three panels, from left to right. It's headed with the
panel's width and its threads' length, and lists the runs of color from left to right:

    Panel 1: 30.00 x 153.40 cm  threads
      white                         101
      añil                           19
      white                          24
      red                            72
      white                          24
      añil                           19
      white                         202
      añil                           19
      white                          24
      red                            72
      white                          24
      añil                           19
      white                         101
      total                         720

Each run after a panel's first is a color change, and she's paid for it. These 36 take 0:54, and the
lowest price is 1955.51.

Each thread goes to the stripe and the panel that hold its center. So each stripe and each panel is
one thread at most from its part by width, but a color with many stripes can be [further off](#warnings).
Here añil has 228 threads, where its part is 230.4.

### Keeping stripes whole
Panels are as even as they can be, so a seam may cut a stripe. If her `max_panel_width_cm` is 25, that
huipil has four panels of 22.50 cm, and two of its seams run down the middle of red stripes. Add
`"whole_stripes": true` to its layout, beside `"groups"`, and those two move:

    Panels           count
      24.00 cm wide      2
      21.00 cm wide      2

That table lists each width once, widest first. The plan still goes from left to right, here with
panels of 24.00, 21.00, 21.00 and 24.00 cm, and the red stripe is all in the first:

    Panel 1: 24.00 x 153.40 cm  threads
      white                         101
      …
      red                            72
      total                         576

    Panel 2: 21.00 x 153.40 cm  threads
      white                          24
      …
      total                         504

The cloth and its yarn are the same, and the color changes, her hours and the prices follow the new
plan. The changes take 0:51 and not 0:54, and the lowest price is 2223.63 and not 2224.56.

- A seam inside a stripe moves to the nearer edge. In a tie it takes the one nearer the piece's
  middle, and then the left one. A seam in the ground, or already on an edge, stays.
- Neighboring stripes of one color count as one stripe, and one of the ground's color counts as ground.
  If a mirrored layout's middle ground gets no thread, it and the stripes on either side count as one.
- **No panel is ever wider than her limit.** If the nearer edges would make one too wide, a seam takes
  its stripe's other edge, and the seams on the left choose first.
- If no choice of edges fits, she gets the fewest panels that fit her limit and cut no stripe. That may
  be more than the width alone needs, and she's paid for each. At a limit of 23, the huipil has five
  panels of 18.00 cm, and its lowest price is 2492.69.
- Those seams are placed from left to right. Each panel aims at an even share of the width that's left,
  rounded up to 0.01 cm. Its seam goes to the place nearest that aim which cuts no stripe and lets all
  the panels fit, and in a tie it goes left.
- The piece is refused for lack of room only if a stripe is wider than her limit, or else if it takes
  more than 100 panels. The refusal names the color of the leftmost such stripe.

## The library
In your own project, run `stet add DIR weavers/fairprice`, where DIR is this folder. Then start from
[examples/runner.stet](examples/runner.stet), which is a whole program, and change its import to
`import weavers/fairprice`. [fairprice.stet](fairprice.stet) lists all that you can use.

- `Quote.new(piece, weaver, collective)` gives the `panels`, `threads`, `yarn`,
  `labor` and `prices`, or fails with a `Problem`.
- If the piece has a `Layout`, the quote's `plan` has a `thread_length`, `color_changes()` and
  `panels`, each with its `width`, `threads` and `runs`. A run has `threads` and a `color`, whose text
  is `color.value`.
- The prices have `wage`, `lowest`, `wholesale`, `retail` and `largest_discount(:retail)`.
- Their `sell(:retail, 30)` and `sell_at(2500)` split a sale, or fail with `Unaffordable`.
- `describe(quote)` and `describe_sale(sale)` lay them out as text.

### Reading the files
**Read them with `json.decode_strict`, and never with `json.decode` or `json.try_decode`.** Those two skip
a field that they don't know, so a misspelling can leave her work unpaid. With `bandas` for `bands`, the
huipil's wage would be 777.98 and not 1655.78, and `Quote.new` couldn't tell. This is
[examples/from_files.stet](examples/from_files.stet), which you can save as your project's src/main.stet:

    import weavers/fairprice { Collective, Piece, Quote, Weaver }
    import io
    import json { Json }

    fn load<T: Json + Owned>(path: Path) -> T {
      json.decode_strict<T>(io.read(path))  // json.decode would skip a misspelled field.
    }

    fn main() {
      piece = load<Piece>("huipil-layout.json")
      weaver = load<Weaver>("weaver.json")
      collective = load<Collective>("collective.json")
      Console.print("Her wage is {Quote.new(piece, weaver, collective).prices.wage}.")
    }

Copy those three files from examples/ to the top of your project. A Stet program may only read what its
package.stet allows, so add this line there, indented under `limits src/main.stet`:

    may read huipil-layout.json, weaver.json, collective.json

Then `stet run` prints "Her wage is 1655.78." With that misspelling, it fails with a `json.Error` that
says "line 20: bandas isn't allowed here. Did you mean bands?" If an unknown field isn't close to a real
one, the message gives its line and column in place of its name.
