# Reviews

Bugs 1 to 5 are fixed. The owner has settled that bug 6 is how the program works, and that the gaps
remain limits.

## 2027-01-07, at 1673bd0

Two bugs. Neither involves broken words.

### Bug 1: one outdated word gets a correct balloon called out of order, and rewritten

The script, and then the lettering list:

    Haru: Wait! He's a famous editor.

    page 1
    panel A 0 0 1000 600
    balloon 1 800 40 150 300 Haru: Wait!
    balloon 2 500 40 150 300 Haru: He's a famous man!

**Right answer:** one wording correction, to balloon 2. Balloon 1 is read first and says just the start
of the line, so rule 5 of NOTES.md rules out calling it out of order. Nothing was moved and no words are
repeated, so this isn't one of the cases that README.md calls a best guess.

**What it did:**

    order      balloon 1 is read too early, and belongs after balloon 2
                 Haru: Wait!
    wording    balloon 1 differs from script row 1
                 lettered: [Wait!]
                 script:   [editor.]
    wording    balloon 2 differs from script row 1
                 lettered: []He's a famous [man!]
                 script:   [Wait!] He's a famous[]

Obeying that leaves `editor.` in a balloon of its own, and a second run passes it. The same happens to
`Wait!` and `The deadline is tonight.` against `Wait! The deadline is today, not tomorrow.`, with
correct lines on both sides. Of two-balloon lines with a revised ending, it happened to 15 of 912 in
English, and to none of 210 in Japanese.

### Bug 2: unclear panels get no flag if the gutter between their columns is slanted too

    A: one
    A: two
    A: three
    A: four

    page 1
    panel R1 480 0 520 540
    panel R2 480 560 520 440
    panel L1 0 0 520 460
    panel L2 0 480 520 520
    balloon 1 700 100 100 100 A: one
    balloon 2 700 700 100 100 A: two
    balloon 3 100 100 100 100 A: three
    balloon 4 100 700 100 100 A: four

**Right answer:** a layout flag for the four panels, and no order correction. The gutter between the
tiers misses by 12%, and the columns overlap by 8%, which a slanted gutter may. NOTES.md calls panels
unclear "if a gutter that misses by between a fiftieth and a fifth leaves them readable as either tiers
or columns", and SPEC.md wants that flagged before any dialogue is called misplaced. With the columns
apart (widths of 490, and R1 and R2 at 510), the page does get just the flag.

**What it did:** no flag, and

    order      balloon 3 is read too early, and belongs after balloon 2

If the script goes one, three, two, four, the page passes with exit code 0, and nobody is told to look.

### Gaps for the owner to decide

README.md or NOTES.md names each of these. I tried them all, and each could hurt a user.

These pass without a warning:

- A line whose speaker begins with `#`, such as `#18: Get out of my way.`, is skipped as a heading. If
  it has no balloon, it isn't reported lost.
- `通称《勇者》` passes for `通称《魔王》`. A stray bar does the same far off: `｜あ、彼は《勇者》だ` passes
  for `｜あ、彼は《魔王》だ`.
- `He is nowhere` passes for `He is now here`. Since spaces don't count, a hyphen between two whole
  words is also taken for a break: `Wait-` above `what are you doing` passes for
  `Wait what are you doing`.
- A kanji's variant form, as in a name, is lost. U+FA19 passes for `神`, and a correction shows the
  script's U+FA19, or `葛` with a variation selector, in the plain form, which the letterer may copy.
- A balloon in the margin beside the last panel passes if an old `attach` row puts it in the first.

These get misleading corrections:

- Where the same words are said nearby, the right balloon may take the blame. For `Mio: Wait!` and
  `Haru: Wait! Don't go in there!`, leave out Haru's `Wait!`. Mio's line is called lost, and her balloon
  is given to Haru. For `ミオ: はい` and `ハル: はい、わかりました`, swap ハル's two balloons. That gets
  five corrections, two of them for speakers, where one would do.
- A short piece of a line that's two pages from the rest is called extra, and its words missing.

### What else was tried

- 140,000 generated books of everyday English and Japanese dialogue, faithful or with slips. 60,000 of
  them were run with and without broken words, some on unclear pages. Faithful lettering never got
  anything but layout flags.
- 60,000 books of random rectangles, marks and odd Unicode. None panicked.
- The edges of a break by hand: each hyphen, `--`, digits, accents, guides, stutters, the script's own
  hyphens, the end of a balloon, and the brackets. A hyphen before U+2028, or before a lone CR in a
  file with LF rows, isn't a break, which fits NOTES.md on where rows end.
- Swapped, empty, doubled and UTF-16 files, a folder, a pipe, a full disk, and numbers at the limits.
- Volumes of 2,000 lines that were reversed, doubled, in capitals, or against the wrong script. The
  slowest took 23 s, with three running at once: the wrong script for 4,100 English balloons.

One line of NOTES.md says too much. A balloon that's wholly above and to the left of another isn't read
first if a tall one stands between them. The three are read from the right, which seems fair.

## 2027-01-07, a second review, at 3bb024e

Four more bugs, worst first and numbered on from the two above. The code hasn't changed since those.

### Bug 3: the second row of a `#` row becomes someone else's dialogue

The script, where a line has been cut with `#`, and then the lettering list:

    Haru: Good morning.
    # Old Man: You'll never
      make it in time.
    Mio: Sorry I'm late.

    page 1
    panel A 0 0 1200 600
    balloon 1 1020 40 150 300 Haru: Good morning.
    balloon 2 820 40 150 300 Mio: Sorry I'm late.

**Right answer:** no corrections, or else a refusal of row 3. README.md says that a `#` row is skipped,
and that "an indented row continues the one above". The one above is the `#` row, and not Haru's.

**What it did:**

    wording    balloon 1 differs from script row 1
                 lettered: Good morning.[]
                 script:   Good morning. [make it in time.]

A stage direction on two rows does the same, so the letterer is told to put half of it in a balloon. So
does a balloon on two rows that's cut from the lettering list: its second row joins the balloon above.

### Bug 4: unclear panels lose their flag if a wide panel above them overlaps them a little

    A: one
    A: two
    A: three
    A: four

    page 1
    panel T 0 0 1000 330
    panel R1 510 300 490 540
    panel R2 510 860 490 440
    panel L1 0 300 490 460
    panel L2 0 780 490 520
    balloon 1 700 400 100 100 A: one
    balloon 2 700 1000 100 100 A: two
    balloon 3 100 400 100 100 A: three
    balloon 4 100 1000 100 100 A: four

**Right answer:** a layout flag for R1, R2, L1 and L2, and no order correction. They can be read as
tiers or as columns, which NOTES.md calls unclear, and a slanted gutter under T doesn't settle which.
If T's height is 290 or 306, the page does get just that flag. At 307 it doesn't. Unlike in bug 2, the
gutter between the columns is straight.

**What it did:** no flag, and

    order      balloon 3 is read too early, and belongs after balloon 2

If the script goes one, three, two, four, the page passes with exit code 0.

### Bug 5: a rewritten line is divided inside a word, or before its last sign

    Mio: She didn't come.

    page 1
    panel A 0 0 1200 600
    balloon 1 1020 40 150 300 Mio: This is bad.
    balloon 2 820 40 150 300 Mio: That's not what I meant.

**Right answer:** shares that can be lettered, such as `She` and `didn't come.`, or the whole line in
one balloon. No owner would print the ones below, and src/shares.tests has the rule "a word is only
broken where the letterer broke it".

**What it did:**

    wording    balloon 1 differs from script row 1
                 lettered: [This is bad.]
                 script:   [She didn']
    wording    balloon 2 differs from script row 1
                 lettered: [That's not what I meant].
                 script:   [t come].

Obeying that gives `She didn'` and `t come.`, and a second run passes it. Likewise:

| Script | Balloons | They're told to say |
|-|-|-|
| `Who's there? Don't touch that!` | `Did you hear that?`, `No way!` | `Who's there? Don't touch that`, `!` |
| `ちょっと待って。すぐ戻る。` | `ごめん。`, `行ってくる。` | `ちょっと待`, `って。すぐ戻る。` |

Of about 3,300 wholly rewritten lines in each language, some 20 in English and 100 in Japanese had a
share that began like these.

### Bug 6: taking out an extra balloon leaves the dialogue out of order, with no warning

    Haru: Did you hear that?
    Mio: It came from upstairs.

    page 1
    panel A 0 0 1000 600
    balloon 1 800 320 150 250 Haru: Did you hear that?
    balloon se 450 50 100 500 SFX: CRASH
    balloon 2 50 40 150 250 Mio: It came from upstairs.

**Right answer:** the order of balloons 1 and 2 is corrected on the first run, or on neither. The book
has no flags, so README.md and rule 10 of NOTES.md promise that making the corrections leaves the
dialogue in the script's order, "with no second run".

**What it did:** its one correction was that `se` is extra. With `se` deleted or marked `unscripted`,
and nothing moved, a second run says

    order      balloon 2 is read too early, and belongs after balloon 1

In 60 of 10,000 random panels with three balloons, taking one out reversed the other two.

### More gaps for the owner to decide

- A balloon that's 65% inside an inset is read in the panel around it, with no placement correction.
  Take `panel A 0 0 1000 800`, `panel inset 600 400 380 380`, `read A inset` and a balloon at
  `700 330 150 200`. It's called too early if it's the inset's line, and passes in the middle of A's
  dialogue. One that's half inside isn't flagged as split either, though one that's 75% inside is.
- A balloon with just 0.5% of its area in a panel, and the rest in the gutter, gets no placement
  correction.
- An indented `　ミオ：おはようございます` joins the line above it, with no refusal. ハル's balloon is told
  to add `ミオ：`, and ミオ's correct one is given to ハル.
- A lost line is printed without its guides, so `本気《マジ》かよ` may be lettered as `本気かよ`.
- A correction drops a line break between Korean words. `아버지가` above `방에` in the script shows as
  `아버지가방에`, which the letterer may copy.
- The same words needn't be nearby to mislead. If only the last pages are lettered, and they open with
  `Mio: Yes.`, that balloon goes to her `Yes.` 200 lines earlier. Its own line is called lost, and
  everything between is said to belong after it.

### What else was tried

- 60,000 books in English and Japanese with one slip each, no repeated sentences, and lines of up to
  three balloons. A balloon that was moved, swapped, blank, extra, outside or given to the wrong speaker,
  or a lost line, always got one correction of the right kind. Three rewritten lines got a false order
  correction, as in bug 1.
- 4,000 faithful books of pinwheels in any order, with lines across panels and pages, some with split
  balloons or `read` rows. They got just their flags, or passed once they were marked.
- 10,000 pages cut into tiers and columns, some with slanted gutters. I read the smallest that were out
  of their drawn order with no flag. They were even grids, or bugs 2 and 4.
- A chapter against a volume, each way, 2,000 lines of `……`, and one page of 600 panels. Each took
  under a second. A single line of 200 balloons with two pages swapped took 6 s. One of 100 in random
  order hadn't finished after 80 s, which I don't count, since no real book has that.
- The example's lettering cut short at every byte, and a script through a link. Nothing panicked.
