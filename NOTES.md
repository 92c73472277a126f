# Notes

There are no open questions about the spec.

## Rules that must always hold

1. Every balloon in the lettering list is exactly one of these: paired with a single script line,
   reported as extra, or counted as unscripted. Marking it unscripted gives the same corrections as
   deleting it, and any other balloon is read exactly once.
2. Every script line is accounted for: it's reported lost, or all of it is shared among its balloons.
3. A line passes without a correction only if its balloons have its words and its speaker. So a wrong,
   missing or added letter is reported, wherever its word is broken.
4. How words are set never counts as a change to them. Adding a line break, or a guide that rule 5
   allows, leaves the wording as it is, and a book that passes still passes when any number of its
   balloons' words are broken. Where a row ends only matters to a hyphen that the letterer added.
5. Words in `《》` go unchecked only where a bar, a kanji, a letter with case or a digit makes them a
   guide.
6. Lettering that follows the script gets no corrections but its flags, wherever the letterer divided
   its lines.
7. A balloon is called out of order only if it's surely read on the wrong side of another, and of any
   two balloons that are, at least one is reported.
8. Every unclear group of panels is either flagged or wholly ordered by one `read` row, and never both,
   before any dialogue there is called misplaced.
9. In a book with no layout or placement flags, every way of obeying the printed corrections leaves
   the dialogue in the script's order with no second run, if the balloons that stay keep their reading
   order. Lost lines that are neighbors go in the order of their rows.
10. The script never overrides a mark. A book passes only if its balloons, apart from the unscripted
    ones, give the script's words and speakers when they're read as marked.
11. No dialogue continues across a `#` row.

## Other rules

Files
- Rows end with LF or CR LF, or with CR alone in a file that has no others. A byte order mark may
  begin any row, so that chapters can be joined.
- `NAME「words」` is refused if a second `「…」` follows it, on its row or on an indented one.
- A mistake on an indented row is reported at the row that it continues. One that follows a `#` row
  continues nothing, so it's refused by its own number.

Wording
- Full-width and half-width Latin letters, digits and signs are the same. Spaces, invisible characters
  and bars (`｜`, `|`) are ignored. Every other difference counts, such as `…` against `...`, `ﾀﾞﾒ`
  against `ダメ`, or words in round brackets.
- Speakers' names are compared in the same way, except that their case doesn't count.
- A guide that isn't closed is refused, since it could hide dialogue. So is one straight after another.
- A bar serves the next guide only, however far off, and marks no word if nothing is between them.
- Before a guide, a kanji's radical such as `⺅` counts as a kanji, and a letter counts whatever accents
  it has. `Ⓐ`, `Ⅷ` and `①` aren't letters or digits, so they need a bar.
- A balloon may be blank, and a script line may not.

Broken words
- A hyphen that could be a break only stands for the script's own if it's the same character, so `‐`
  (U+2010) at the end of a row still differs from the script's `-`.
- Beside a break, letters count as they do before a guide: with any accents, but not `Ⓐ` or `Ⅷ`.
  Guides, bars and invisible characters beside it make no difference.
- A hyphen that has a row to itself comes after a space, and so isn't a break.
- In a correction, a hyphen that could be a break is taken for the script's own if the script has it
  beside the same word. So against `well-known`, balloons show as `well- [liked]` and `[x- ray]`.
- In pairing, it only counts as one of the balloon's characters if the line has it beside the same
  letter.

Dividing a line
- A number such as `1,000` and a word such as `well-known` aren't divided, and an opening bracket or
  quote stays with what it opens. An ellipsis that opens a word, as in `No. ...Yes`, may begin a share.
- Leaving words for each balloon that has to change, even a blank one, counts for more than keeping
  lettered characters. Signs alone aren't words, except for a balloon that has only signs now.
- A balloon that already says its share doesn't give up words to one that has none.

Reading order
- Pages are read in the order of their numbers. A list with no pages is refused, and so is a page
  number that's used twice, or a panel's or a balloon's name that's used twice on a page.
- Positions and sizes are rounded to 0.001, and may be up to 1,000,000 from 0.
- Across a slanted gutter, two rectangles may overlap by a fifth of the smaller.
- Panels are unclear if no gutter divides them, or if a gutter that misses by between a fiftieth and
  a fifth leaves them readable as either tiers or columns. A slanted gutter within or around them
  doesn't make them clear, and a wide panel beyond one keeps its own turn.
- An even grid of panels is clear, and is read a row at a time unless a `read` row says otherwise.
- A balloon in an unclear group that's out of order however the panels are read is reported, below
  the flag. That includes one of two that are swapped inside one of those panels.
- The balloons in one panel are never flagged as unclear. One that's wholly above another and to its
  left is read first, unless a tall one stands between them. The three are then read from the right.
- Balloons that overlap are divided where they overlap least, and if that doesn't settle it, the one
  whose top right corner is nearer the page's goes first. Only two with the very same rectangle are
  read in the order that they're listed.
- A balloon belongs to the panel that holds most of it. It's flagged if it's split more evenly than
  60 to 40 and the other panel could change the order.
- One that's split in that way between two panels of an unclear group has only the group's flag. An
  inset's own balloons don't count as split.
- If the script goes back and forth between two unclear panels, only the flag's advice shows it.

Marks
- A mark has to spell a name just as its panel or balloon does, so `a` isn't `A`, and `１` isn't `1`.
- A page's marks are checked from the top, once its other rows have been read. Of two rows that name
  the same panel or balloon, the later is refused.
- A `read` row has to name all of an unclear group that's read between two of its panels. That goes
  for the panels of another `read` row too, so the two rows have to be joined.
- A balloon that only touches a panel's edge shares no area with it.
- A balloon that sticks out of an inset belongs to the panel around it, if that holds more of it. So
  once a `read` row orders them, it may be flagged as split until it's attached.

Pairing
- A line pairs with balloons that have 70% of its characters in common with it. In the line's own
  place, 50% will do, or just the same speaker. Each of its balloons is held to that for the part of
  the line that it's closest to, wherever a correction then divides the line.
- A line under about six Japanese characters or four English words is only looked for within a page
  of its place. Farther off, it's reported as lost, and its balloon as extra.
- Two neighboring balloons with the same words and each other's speakers get two speaker corrections,
  and not one for their order.
- A balloon that holds two lines pairs with one and gets a wording correction. The other line is lost.
- If one of a line's balloons is missing, its words are a wording correction to a balloon beside it.
- A balloon that's read first of its line's, and says just the line's start, keeps that place among
  them, unless another order spells the line exactly. Likewise the last, and the line's end.
- If the rest of a line's balloons are in order, a reworded one only goes elsewhere among them if they
  then have more in common with the line.
- A lost line is listed under the page of the dialogue before it.
- Unclear panels are paired in the order that spells the script, or else in the order that comes
  closest. If they hold too much dialogue to compare (roughly 1,000 characters, or fewer in many
  panels), they're paired as though their lines had moved. If several of their balloons have a line's
  exact words, one with its speaker is preferred.
