# Notes

## Open questions about the spec

- **What do the files look like?** The spec gives no formats. Both are plain text that can be typed
  by hand, as README.md describes.
- **How is a pronunciation guide written?** As `漢字《かんじ》` or `｜漢字《かんじ》`, the usual way in
  Japanese manuscripts. Text in round brackets is wording, because it may be an aside.
- **Is a space wording?** No. A line break stands for a space in English and for nothing in Japanese,
  so the two can't be told apart, and "no where" passes for "nowhere". A hyphen is wording, even at
  the end of a row.
- **Does "flagged before" mean "first" or "instead"?** Both. The flag comes first on its page, and the
  balloons in those panels are never called out of order against each other. One that's out of order
  however the panels are read is still reported, below the flag.
- **Is an even grid of panels unclear?** No. It's read a row at a time.

## Rules that must always hold

1. A balloon is paired with at most one script line.
2. Every script line is accounted for: it's reported lost, or all of it is shared among its balloons.
3. A line passes without a correction only if its balloons have its words and its speaker.
4. Line breaks and pronunciation guides never count as wording changes.
5. A balloon is called out of order only if it's surely read on the wrong side of another, and of any
   two balloons that are, at least one is reported.
6. A panel layout with no clear reading order is flagged before any dialogue there is called misplaced.
7. Lettering that follows the script gets no corrections, however its lines are split among balloons.
