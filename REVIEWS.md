# Reviews

## 2027-01-07, at 1673bd0

Two bugs. Neither involves broken words.

### Bug 1: one outdated word gets a correct balloon called out of order, and rewritten

The script, and then the lettering list:

    Haru: Wait! He's a famous editor.

    page 1
    panel A 0 0 1000 600
    balloon 1 800 40 150 300 Haru: Wait!
    balloon 2 500 40 150 300 Haru: He's a famous man!

**Right answer:** one wording correction, to balloon 2. Balloon 1 is read first and says just the start
of the line, so rule 5 of NOTES.md rules out calling it out of order. Nothing was moved and no words are
repeated, so this isn't one of the cases that README.md calls a best guess.

**What it did:**

    order      balloon 1 is read too early, and belongs after balloon 2
                 Haru: Wait!
    wording    balloon 1 differs from script row 1
                 lettered: [Wait!]
                 script:   [editor.]
    wording    balloon 2 differs from script row 1
                 lettered: []He's a famous [man!]
                 script:   [Wait!] He's a famous[]

Obeying that leaves `editor.` in a balloon of its own, and a second run passes it. The same happens to
`Wait!` and `The deadline is tonight.` against `Wait! The deadline is today, not tomorrow.`, with
correct lines on both sides. Of two-balloon lines with a revised ending, it happened to 15 of 912 in
English, and to none of 210 in Japanese.

### Bug 2: unclear panels get no flag if the gutter between their columns is slanted too

    A: one
    A: two
    A: three
    A: four

    page 1
    panel R1 480 0 520 540
    panel R2 480 560 520 440
    panel L1 0 0 520 460
    panel L2 0 480 520 520
    balloon 1 700 100 100 100 A: one
    balloon 2 700 700 100 100 A: two
    balloon 3 100 100 100 100 A: three
    balloon 4 100 700 100 100 A: four

**Right answer:** a layout flag for the four panels, and no order correction. The gutter between the
tiers misses by 12%, and the columns overlap by 8%, which a slanted gutter may. NOTES.md calls panels
unclear "if a gutter that misses by between a fiftieth and a fifth leaves them readable as either tiers
or columns", and SPEC.md wants that flagged before any dialogue is called misplaced. With the columns
apart (widths of 490, and R1 and R2 at 510), the page does get just the flag.

**What it did:** no flag, and

    order      balloon 3 is read too early, and belongs after balloon 2

If the script goes one, three, two, four, the page passes with exit code 0, and nobody is told to look.

### Gaps for the owner to decide

README.md or NOTES.md names each of these. I tried them all, and each could hurt a user.

These pass without a warning:

- A line whose speaker begins with `#`, such as `#18: Get out of my way.`, is skipped as a heading. If
  it has no balloon, it isn't reported lost.
- `通称《勇者》` passes for `通称《魔王》`. A stray bar does the same far off: `｜あ、彼は《勇者》だ` passes
  for `｜あ、彼は《魔王》だ`.
- `He is nowhere` passes for `He is now here`. Since spaces don't count, a hyphen between two whole
  words is also taken for a break: `Wait-` above `what are you doing` passes for
  `Wait what are you doing`.
- A kanji's variant form, as in a name, is lost. U+FA19 passes for `神`, and a correction shows the
  script's U+FA19, or `葛` with a variation selector, in the plain form, which the letterer may copy.
- A balloon in the margin beside the last panel passes if an old `attach` row puts it in the first.

These get misleading corrections:

- Where the same words are said nearby, the right balloon may take the blame. For `Mio: Wait!` and
  `Haru: Wait! Don't go in there!`, leave out Haru's `Wait!`. Mio's line is called lost, and her balloon
  is given to Haru. For `ミオ: はい` and `ハル: はい、わかりました`, swap ハル's two balloons. That gets
  five corrections, two of them for speakers, where one would do.
- A short piece of a line that's two pages from the rest is called extra, and its words missing.

### What else was tried

- 140,000 generated books of everyday English and Japanese dialogue, faithful or with slips. 60,000 of
  them were run with and without broken words, some on unclear pages. Faithful lettering never got
  anything but layout flags.
- 60,000 books of random rectangles, marks and odd Unicode. None panicked.
- The edges of a break by hand: each hyphen, `--`, digits, accents, guides, stutters, the script's own
  hyphens, the end of a balloon, and the brackets. A hyphen before U+2028, or before a lone CR in a
  file with LF rows, isn't a break, which fits NOTES.md on where rows end.
- Swapped, empty, doubled and UTF-16 files, a folder, a pipe, a full disk, and numbers at the limits.
- Volumes of 2,000 lines that were reversed, doubled, in capitals, or against the wrong script. The
  slowest took 23 s, with three running at once: the wrong script for 4,100 English balloons.

One line of NOTES.md says too much. A balloon that's wholly above and to the left of another isn't read
first if a tall one stands between them. The three are read from the right, which seems fair.
