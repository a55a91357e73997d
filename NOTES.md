# Notes

## Open questions
None.

## Rules that must always hold
1. No discount reduces the weaver's pay below her hours at the collective's chosen rate.
2. All of her work is in those hours, at her own speeds, and rounding never takes any away.
3. No panel is wider than her stated limit, and the panels together are as wide as the piece.
4. Thread counts are whole numbers, and the counts by color add up to the total. Rounding never
   leaves a stripe without a thread. Without a layout, each color gets its part by width, to within a
   thread. With one, each stripe and each panel does, and is off by one thread at most.
5. Every centavo of a sale goes to the yarn, the collective or the weaver.
6. The largest discount that's quoted can be given, and no larger one can.
7. No yarn and no pattern is priced at nothing because its price or its speed is missing. All of
   each color that the piece uses is paid for, since yarn that's left out comes out of her pay.
8. If she gives `timed_warp_cm`, she's paid for winding the whole length of the warp at the pace that
   she measured.
9. Giving `timed_warp_cm` never lowers her hours, and changes no task's time but warping.
10. The plan is the warp that's priced: every thread is in one run of one panel, and each color's runs
    add up to the count that its yarn is bought for.
11. Every stripe of a layout gets a thread, in the order that she gave, and a mirrored warp's colors
    read the same from either edge.
12. She's paid for the color changes of every piece that's priced, whether it has `stripes` or a layout.
13. In a quote with `whole_stripes`, no seam cuts a stripe, and the two threads that meet at a seam
    never share a color, unless it's the ground's.
14. Moving seams never changes the cloth: the warp has the same colors in the same order, and takes
    the same yarn.
15. The Panels table and the plan show the same panels.
16. With `whole_stripes`, if 100 panels or fewer can fit her limit and keep every stripe whole, the
    piece isn't refused for lack of room, and it gets the fewest that do.

## Other rules
- The collective's share is a percentage of what the buyer really pays. So the markups raise her pay
  above her wage, and a discount can lower it as far as her wage and no further.
- The retail split is for the collective's own sales. If a shop buys the piece, the wholesale split
  applies, whatever the shop then charges.
- Her panel limit is a finished width, and not a width on the loom.
- A piece gets the fewest panels that fit. They meet selvedge to selvedge, so a seam takes no width,
  and each seam is as long as the piece.
- Threads, rows, each task's minutes, each color's meters and its cost, the wage and the markups are
  rounded up. The collective's share and the amount of a discount are rounded down.
- Thread counts are for the whole piece, so two equal panels can share 1,701 threads.
- Without a layout, threads are shared among the colors by width. Those left over go to the colors
  that lost the most in rounding, and in a tie to the earlier stripe's color, with the ground last.
- With a layout, the piece's width is divided equally among its threads, and each belongs to the
  stripe or ground, and to the panel, that holds its center. A center that's exactly on an edge or a
  seam goes toward the piece's middle, and at the very middle it goes left.
- Without `whole_stripes`, the panels are as even as they can be to 0.01 cm, the wider ones are on the
  left, and a seam may cut a stripe.
- With it, each of those seams that's inside a stripe moves to an edge of that stripe. It prefers the
  nearer edge, then the one nearer the piece's middle, and then the left one. Neighboring stripes of
  one color count as one, and a stripe of the ground's color counts as ground. A middle ground that
  gets no thread is part of the stripes beside it, but one at the right edge stays ground.
- If her limit doesn't let every seam have the edge that it prefers, the seams choose from left to
  right. Each gets its preferred edge if the seams after it can still make every panel fit. If no
  choice of edges fits, all the seams are placed afresh, as README.md says.
- A panel has no least width. One that gets no thread is still priced, and has no runs and no color
  changes.
- A layout's stripe takes no `count`.
- A run is all the neighboring threads of one color in a panel, and is never empty. Each run after a
  panel's first is a color change.
- A piece's color changes are timed together, and rounded up to a minute once. If it has any and she
  has no `color_changes_per_hour`, it's refused.
- A layout is refused if the piece also has a stripe in `stripes` (an empty list is fine), if a group
  has no stripes, if it has more than 10,000 stripes once repeated and mirrored, or if it takes more
  than 100 panels.
- A ground that's narrower than a thread is accepted, and may get 0 threads. It's still listed, and
  still needs a price. If the stripes leave no ground, it needs none.
- A piece is refused if its stripes are wider than it is, if its bands are longer than it is, or if
  a stripe is narrower than one thread.
- A thread has one length, for both its yarn and its warping: the finished length with its take-up,
  rounded up to 0.01 cm, plus `extra_warp_cm`. The allowance for waste is no part of it.
- If a thread is longer than `timed_warp_cm`, warping takes longer in the same proportion, and is
  rounded up to a whole minute once, at the end. If it's the same or shorter, or she leaves the field
  out, warping is timed by the thread alone, since she still handles every one.
- A row's time ignores its width, and a pattern's ignores its strands.
- A piece pays for the meters that it uses, and not for whole skeins.
- A yarn's price may be 0, which is meant for donated yarn alone.
- Colors and patterns are matched exactly. "Añil" isn't "añil", and nor is an "añil" whose ñ is
  stored as two characters.
- A report cuts a name of more than 100 bytes, and ends it with "…". The quote keeps all of it.
- The largest discount is the largest, in steps of 0.01%, that's affordable before any rounding. A
  larger one is refused even if it would round to the lowest price, which can still be offered as a
  price.
- A discount that's too large is refused, and is never cut down to fit.
- A field that's unknown or repeated in a file is refused, as is a third decimal place.
- `--help` prints the help and exits with 0, even if it's given twice.
- No size or price has an upper limit, but a piece whose arithmetic would overflow is refused.
