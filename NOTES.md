# Notes

## Open questions
- **What is the collective's share a share of?** SPEC.md doesn't say. Here it's a percentage of what
  the buyer really pays. The yarn is repaid next, and the weaver gets all the rest. So the markups
  raise her pay above her wage, and a discount can lower it as far as her wage and no further.
- **Who gets the retail markup?** The retail split supposes that the collective sells the piece
  itself. If a shop buys it, the wholesale split applies, whatever the shop then charges.
- **Is her panel limit a finished width or a width on the loom?** Here it's a finished width, like
  every other dimension. If her cloth narrows in the wash, she should state the narrower figure.
- **Should a longer warp take longer to wind?** Here warping is timed by the thread, so a 4 m warp
  is paid the same as a 40 cm one. Likewise a row's time ignores its width, and a pattern's ignores
  its strands. She's underpaid if she timed herself on a smaller piece. Speeds could be by the meter.
- **May the largest discount count on a centavo of rounding?** Here it doesn't, so it's safe however
  a seller rounds. With a price of 24.96 and a lowest price of 21.70, it's 13.06%. Up to 13.10% would
  also round to 21.70, but is refused as cutting her wage, though an offer of 21.70 is accepted.
- **Does she need thread counts for each panel?** Here they're for the whole piece, so two equal
  panels can share 1,701 threads. Counting by panel would need to know where each stripe lies.
- **Should a ground that's narrower than a thread be refused,** as such a stripe is? Here it isn't,
  since three stripes of 33.33 cm are a natural way to fill 100 cm.
- **Should a yarn's price of 0 be refused?** Here it's accepted, as for donated yarn. If it was only
  a placeholder, that yarn comes out of her pay.
- **Should names be matched more loosely?** Here "Añil" isn't "añil", and nor is an "añil" whose ñ is
  stored as two characters, though it looks the same. The piece is refused for want of a price.

## Rules that must always hold
1. No discount reduces the weaver's pay below her hours at the collective's chosen rate.
2. All of her work is in those hours, at her own speeds, and rounding never takes any away.
3. No panel is wider than her stated limit, and the panels together are as wide as the piece.
4. Thread counts are whole numbers, and the counts by color add up to the total. Each color gets its
   part by width, to within a thread, and rounding never leaves a stripe without a thread.
5. Every centavo of a sale goes to the yarn, the collective or the weaver.
6. The largest discount that's quoted can be given, and no larger one can.
7. No yarn and no pattern is priced at nothing because its price or its speed is missing. All of
   each color that the piece uses is paid for, since yarn that's left out comes out of her pay.

## Other rules
- A piece gets the fewest panels that fit, as even as they can be to 0.01 cm. They meet selvedge to
  selvedge, so a seam takes no width, and each seam is as long as the piece.
- Threads, rows, each task's minutes, each color's meters and its cost, the wage and the markups are
  rounded up. The collective's share and the amount of a discount are rounded down.
- Threads are shared among the colors by width. Those left over go to the colors that lost the most
  in rounding, and in a tie to the earlier stripe's color, with the ground last.
- If the stripes leave less than one thread of ground, the ground may get 0 threads. It's still
  listed, and still needs a price. If they leave no ground, it needs none.
- A piece is refused if its stripes are wider than it is, if its bands are longer than it is, or if
  a stripe is narrower than one thread.
- A row of plain weave takes the same time in a narrow panel as in a wide one.
- A piece pays for the meters that it uses, and not for whole skeins.
- Colors and patterns are matched by their exact spelling, capitals and accents included.
- A report cuts a name of more than 100 bytes, and ends it with "…". The quote keeps all of it.
- The largest discount is the largest, in steps of 0.01%, that's affordable before any rounding. It
  may stop a little above the lowest price, which can still be offered as a price.
- A discount that's too large is refused, and is never cut down to fit.
- A field that's unknown or repeated in a file is refused, as is a third decimal place.
- No size or price has an upper limit, but a piece whose arithmetic would overflow is refused.
