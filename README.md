# Fair Price for Handweaving

A library that prices a backstrap-woven textile, with a small command that drives it.
SPEC.md has the brief, and NOTES.md has the rules.
