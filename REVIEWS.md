# Reviews

## 2027-01-07, at a6c6399
**No bug found.**

### What I tried
- 4,000 random pieces through the command, against a separate model in exact fractions. They had
  stripes or a layout, with mirroring, `whole_stripes`, bands and long warps. All 2,863 reports and
  1,137 refusals matched. Each priced piece sold at its lowest price or a largest discount, and was
  refused a centavo or 0.01% beyond that.
- Files that are empty, cut short, doubled, nested, not UTF-8, linked or piped, and the report as
  input. Fields that are misspelled, repeated, null or out of range, odd numbers and options, and a
  full disk. Each was read rightly, or gave a message and the right exit code.
- Names that are empty, are "total", or hold newlines, terminal codes or combining letters.
- 10,000 stripes in 100 panels with `whole_stripes` and 1 MB names (1.3 s), just past each of those
  two limits, and 400,000 colors that tie for leftover threads (1.0 s).
- The library from another project. A caller can't change a wage or make up its own `Prices`.

### For the owner to decide
These follow README.md or NOTES.md, but could hurt a weaver. They use the files in examples/, and a
"cloth" is 100 cm long, with 10 threads and 5 rows to the cm, 10% take-up, and white ground and weft.

1. **Should a piece with `stripes` pay for color changes?** The huipil's lowest price is 1938.72 with
   `stripes`, and 1955.51 with the same stripes in a layout. She cuts and ties either way, so the
   first leaves 54 minutes, or 14.85, out of her wage. Its report doesn't say so.
2. **Should ground that gets no thread part two stripes?** Take a cloth 60 cm wide, mirrored, with
   white 27, red 2.98 and `whole_stripes`. The 0.04 cm of ground gets no thread, so the cloth has one
   red stripe of 60 threads. Yet panel 1 ends with red 30 and panel 2 begins with red 30, so she'd
   stitch down its middle, with no warning. With red 3 the warp is the same, and the seam moves.
3. **Should `whole_stripes` try harder before it refuses?** This is the open question in NOTES.md.
   - The huipil with a layout is priced at a panel limit of 22 (five panels) or 24 (four), but is
     refused at 23. Entering a lower limit gets her a quote, and nothing tells her that.
   - A cloth 120 cm wide, with white 37 and red 6, is refused at a limit of 42. Three panels of 37,
     41.5 and 41.5 would fit and cut no stripe, but a seam in the ground never moves.

Earlier tickets settled these, and README.md warns of them. They can still underpay her silently:
- Without `timed_warp_cm`, 300 threads of 520 cm get 0:30 of warping. With it at 160, they get 1:38.
- Plain weave takes 4:33 whether a cloth is 10 or 42 cm wide, and the huipil's birds take 43:12
  whether they have 1 strand or 6.
- A price of 0 for white is accepted, and takes 32.78 off what's repaid for the huipil's yarn.

## 2027-01-07, at 379bab4
**No bug found.** This review looked where the one above didn't.

### What I tried
- 1,500 layouts built from a known list of threads, at seven densities. All 1,466 plans gave back
  those threads, and the other 34 were refused for `whole_stripes`. Writing out the repeats and the
  mirror, and splitting each stripe into narrow ones, changed no report or refusal.
- About 8,600 runs that each changed one number in the sample files, from a fifth of it to three times
  it, and on up to 2^63 - 1. None panicked. More work never lowered the price, and a faster pace or a
  wider loom never raised it. A layout's stripe widths can move it either way, since they shift the
  color changes onto or off a seam.
- Numbers with exponents, 400 digits, quotes, or a comma or point for thousands. A yarn or pattern
  listed twice, and a name repeated by a `\u` escape. Files with a byte order mark and CRLF, in UTF-16
  or in Windows-1252. An empty layout, and a misplaced `whole_stripes`. Each was read rightly or refused.
- Names that are wide, run right to left, or are cut in the middle of a letter at 100 bytes.
- From 10,000 to a million bands, colors in a band, or groups (refused). The slowest took 0.5 s.
- Through the library: files written by `json.encode` give the same report, and editing a piece leaves
  its earlier quote alone. Over every offer from 0.00 to 5000.00, a higher one never paid her less.
- `stet release` passes, and its program prints the same reports for both sample pieces.

### For the owner to decide
None of these breaks a written rule, but each could hurt a weaver. A "cloth" is as above.

1. **Should README.md tell library callers to use `json.decode_strict`?** Misspell `bands` as `bandas`
   in the huipil with a layout, and read it with `json.decode<Piece>`. Her wage is 777.98 and not
   1655.78, with no warning. The command refuses unknown fields, but a caller isn't told how to.
2. **Should a stripe's width be allowed in threads?** At 24 threads to the cm, no width that she can
   enter is one thread, so she can't ask for single threads of two colors in turn. Take a cloth 30 cm
   wide at that density.
   - Red 0.04 and añil 0.04 are refused as too narrow. At 0.05, repeated 300 times, the runs go
     1, 1, 2, 1, 1, and color changes get 14:59. If she winds single threads anyway, her 719 changes
     take 17:59, so 49.50 of her wage is left out.
   - README.md says that a color with many stripes can be "further off", and shows 1%. It can be 31%:
     red 0.06 and white 0.19, repeated 120 times, give red 120 threads where its part is 172.8.
3. **Should a panel have a least width?** A cloth 43 cm wide, mirrored, with white 1, red 20.5 and
   `whole_stripes`, gets panels of 1.00 and 42.00 cm. She's paid for the first, but it has 10 threads.
4. **Should a repeated option be refused, as a repeated field is?** `--discount 50 --discount 10`
   splits a sale at 10% off, and doesn't say that it dropped the 50.
