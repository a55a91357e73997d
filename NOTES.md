# Notes

## Open questions
- **What is the collective's share a share of?** SPEC.md doesn't say. Here it's a percentage of what
  the buyer really pays. The yarn is repaid next, and the weaver gets all the rest. So the markups
  raise her pay above her wage, and a discount can lower it as far as her wage and no further.
- **Who gets the retail markup?** The retail split supposes that the collective sells the piece
  itself. If a shop buys it, the wholesale split applies, whatever the shop then charges.
- **Is her panel limit a finished width or a width on the loom?** Here it's a finished width, like
  every other dimension. If her cloth narrows in the wash, she should state the narrower figure.

## Rules that must always hold
1. No discount reduces the weaver's pay below her hours at the collective's chosen rate.
2. All of her work is in those hours, at her own speeds, and rounding never takes any away.
3. No panel is wider than her stated limit, and the panels together are as wide as the piece.
4. Thread counts are whole numbers, and the counts by color add up to the total.
5. Every centavo of a sale goes to the yarn, the collective or the weaver.
6. The largest discount that's quoted can be given, and no larger one can.
7. No yarn and no pattern is priced at nothing because its price or its speed is missing.
