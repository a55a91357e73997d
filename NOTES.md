# Notes

## Open questions
None.

## Rules that must always hold
1. **Her pay.** No discount reduces the weaver's pay below her hours at the collective's chosen rate.
   The largest discount that's quoted can be given, and no larger one can. Every centavo of a sale
   goes to the yarn, the collective or the weaver.
2. **Her hours.** All of her work is in those hours, at her own speeds, and rounding never takes any
   away. That includes the color changes of every piece, whether it has `stripes` or a layout. If she
   gives `timed_warp_cm`, it includes winding the whole length of the warp at the pace that she
   measured. Giving it never lowers her hours, and changes no task's time but warping.
3. **Nothing is free by mistake.** No yarn and no pattern is priced at nothing because its price or
   its speed is missing. All of each color that the piece uses is paid for, since yarn that's left out
   comes out of her pay.
4. **Panels.** No panel is wider than her stated limit, and the panels together are as wide as the
   piece.
5. **Threads.** Thread counts are whole numbers, and the counts by color add up to the total. Rounding
   never leaves a stripe without a thread. Without a layout, each color gets its part by width, to
   within a thread. With one, each stripe and each panel does, and is off by one thread at most.
6. **The plan** is the warp that's priced: it has the same panels as the Panels table, every thread is
   in one run of one panel, and each color's runs add up to the count that its yarn is bought for. Its
   stripes are in the order that she gave, and a mirrored warp's colors read the same from either edge.
7. **Whole stripes.** With `whole_stripes`, no seam cuts a stripe, and the two threads that meet at a
   seam never share a color, unless it's the ground's. If 100 panels or fewer can do that and fit her
   limit, the piece isn't refused for lack of room, and it gets the fewest that do. Wherever the seams
   go, the warp has the same colors in the same order, and takes the same yarn.

## Other rules
These are the ones that neither SPEC.md nor README.md gives.

### Prices
- The retail split is for the collective's own sales. If a shop buys the piece, the wholesale split
  applies, whatever the shop then charges.
- The wage and the markups are rounded up. The collective's share and the amount of a discount are
  rounded down.
- The largest discount is in steps of 0.01%. A larger one is refused, and is never cut down to fit.
  That's so even if it would round to the lowest price, which can still be offered as a price.

### Yarn and time
- A piece pays for the meters that it uses, and not for whole skeins.
- A thread has one length, for both its yarn and its warping: the finished length with its take-up,
  rounded up to 0.01 cm, plus `extra_warp_cm`. The allowance for waste is no part of it.
- A task's time is rounded up once, at the end. So a piece's color changes are timed together, and a
  long warp's time isn't rounded before it's scaled by `timed_warp_cm`.

### Threads
- Threads and rows are rounded up. Threads are counted for the whole piece, so two equal panels can
  share 1,701 of them.
- Without a layout, the threads that are left over go to the colors that lost the most in rounding,
  and in a tie to the earlier stripe's color, with the ground last.
- With a layout, the piece's width is divided equally among its threads. A thread's center that's
  exactly on an edge or a seam goes toward the piece's middle, and at the very middle it goes left.
- A ground that's narrower than a thread is accepted, and may get 0 threads. It's still listed, and
  still needs a price. If the stripes leave no ground, it needs none.

### Panels and seams
- Panels meet selvedge to selvedge, so a seam takes no width, and each seam is as long as the piece.
- Even panels differ by 0.01 cm at most, and the wider ones are on the left.
- A panel that gets no thread is still priced, and has no runs and no color changes.
- When seams choose their edges from left to right, each gets the one that it prefers if the seams
  after it can still make every panel fit.
- A ground at the right edge stays ground even if it gets no thread, unlike one in the middle.

### Input and output
- A field that's unknown or repeated in a file is refused, as is a third decimal place. A layout's
  stripe has no `count`, so that's refused too.
- A piece with a layout may also have `stripes` if that list is empty.
- No size or price has an upper limit, but a piece whose arithmetic would overflow is refused.
- A report cuts a name of more than 100 bytes, and ends it with "…". The quote keeps all of it.
- `--help` prints the help and exits with 0, even if it's given twice.
