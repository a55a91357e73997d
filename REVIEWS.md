# Reviews

## 2027-01-07, at a6c6399
**No bug found.**

### What I tried
- 4,000 random pieces through the command, against a separate model in exact fractions. They had
  stripes or a layout, with mirroring, `whole_stripes`, bands and long warps. All 2,863 reports and
  1,137 refusals matched. Each priced piece sold at its lowest price or a largest discount, and was
  refused a centavo or 0.01% beyond that.
- Files that are empty, cut short, doubled, nested, not UTF-8, linked or piped, and the report as
  input. Fields that are misspelled, repeated, null or out of range, odd numbers and options, and a
  full disk. Each was read rightly, or gave a message and the right exit code.
- Names that are empty, are "total", or hold newlines, terminal codes or combining letters.
- 10,000 stripes in 100 panels with `whole_stripes` and 1 MB names (1.3 s), just past each of those
  two limits, and 400,000 colors that tie for leftover threads (1.0 s).
- The library from another project. A caller can't change a wage or make up its own `Prices`.

### For the owner to decide
These follow README.md or NOTES.md, but could hurt a weaver. They use the files in examples/, and a
"cloth" is 100 cm long, with 10 threads and 5 rows to the cm, 10% take-up, and white ground and weft.

1. **Should a piece with `stripes` pay for color changes?** The huipil's lowest price is 1938.72 with
   `stripes`, and 1955.51 with the same stripes in a layout. She cuts and ties either way, so the
   first leaves 54 minutes, or 14.85, out of her wage. Its report doesn't say so.
2. **Should ground that gets no thread part two stripes?** Take a cloth 60 cm wide, mirrored, with
   white 27, red 2.98 and `whole_stripes`. The 0.04 cm of ground gets no thread, so the cloth has one
   red stripe of 60 threads. Yet panel 1 ends with red 30 and panel 2 begins with red 30, so she'd
   stitch down its middle, with no warning. With red 3 the warp is the same, and the seam moves.
3. **Should `whole_stripes` try harder before it refuses?** This is the open question in NOTES.md.
   - The huipil with a layout is priced at a panel limit of 22 (five panels) or 24 (four), but is
     refused at 23. Entering a lower limit gets her a quote, and nothing tells her that.
   - A cloth 120 cm wide, with white 37 and red 6, is refused at a limit of 42. Three panels of 37,
     41.5 and 41.5 would fit and cut no stripe, but a seam in the ground never moves.

Earlier tickets settled these, and README.md warns of them. They can still underpay her silently:
- Without `timed_warp_cm`, 300 threads of 520 cm get 0:30 of warping. With it at 160, they get 1:38.
- Plain weave takes 4:33 whether a cloth is 10 or 42 cm wide, and the huipil's birds take 43:12
  whether they have 1 strand or 6.
- A price of 0 for white is accepted, and takes 32.78 off what's repaid for the huipil's yarn.
