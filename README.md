# Script Against Speech Balloons

`balloons` checks a manga's lettering against its latest script. It works out the order that the
balloons will be read in, pairs them with the script's lines, and prints by page what to correct:
lost lines, wrong speakers, outdated wording and misleading placement.

    stet build -o tmp/balloons
    tmp/balloons example/script.txt example/lettering.txt

    Page 1
      wording    balloon 2 differs from script row 2
                   lettered: まだ[二]ページも残ってる！
                   script:   まだ[三]ページも残ってる！
      speaker    balloon 3 should be spoken by ミオ (script row 3)
                   ハル: 知ってる
      lost       script row 5 has no balloon, and belongs after balloon 4 and before balloon 1 on page 2
                   ミオ: 夢の中で描いてた

    Page 2
      order      balloon 2 is read too early, and belongs after balloon 1
                   ミオ: 先生！

    Page 3
      layout     panels A, inset have no clear reading order
                   check by eye that their balloons read as 1, 2

    9 script lines: 8 lettered, 1 lost. 5 corrections.

It exits with 0 if there's nothing to correct, 1 if there is, 2 if a file can't be read or
understood, and 3 if the output was lost.

## The two files

Both are UTF-8 text. Blank rows are skipped, and so are rows that begin with `#`, which is the place
for headings and stage directions. An indented row continues the one above, as a line break. It's
refused if the nearest row above that isn't blank begins with `#`, so to cut a line, put `#` at the very
start of each of its rows.

**The script** has the dialogue in order, in either of these forms. `：` does as well as `:`.

    ハル「締切《しめきり》は今夜だよ」
    Old Man: You'll never
      make it in time.

A pronunciation guide follows its word in `《》`, and isn't checked. Unless `｜` marks where the word
begins, as in `｜100％《ひゃくパーセント》` or `｜Dr.《ドクター》`, the guide must follow one of these:

- a kanji, including 々, 〆, 〇 and rare ones such as 𠮷
- a letter that has case, such as A, é or Ω
- a digit from 0 to 9

Full-width forms count, and spaces, line breaks and invisible characters before the guide make no
difference. Any other guide is refused, in dialogue or a speaker's name in either file. Write a
quotation in `〈…〉`: **one in `《》` that follows a kanji, letter or digit is still taken for a guide,**
so `通称《魔王》` passes for `通称《勇者》`.

**The lettering list** has each page's panels and balloons, in any order. Each has a name of your
choice, and then `X Y WIDTH HEIGHT`, measured from the page's top left corner in any one unit. List a
two-page spread as one page.

    page 1
    panel A 0 0 1000 600
    balloon 1 820 40 140 260 ハル: 締切は
      今夜だよ

## Broken words

The letterer may break a word with a hyphen at the end of a row. This passes for `That's unbelievable!`:

    balloon 1 800 40 150 300 Haru: That's unbe-
      lievable!

A break is `-`, `－` or `‐` (U+2010), between two letters that have case. A word may be broken anywhere,
and more than once: **syllables aren't checked.** A row may also end with the script's own hyphen, as
in `well-known`.

Any other added hyphen or dash gets a correction: one in the middle of a row, after a space, beside a
digit or Japanese text or at the very end of a balloon, and `--` or `—`. In the script and in speakers'
names, every hyphen counts.

A correction shows the balloon with its hyphens. A word that differs is bracketed whole, and a break
alone isn't.

    lettered: The manu- script needs [two] pages.
    script:   The manuscript needs [three] pages.

## Marks

A mark is a row of the lettering list that records what you've settled by eye, so that a finished
chapter can pass. It belongs to the page above it, and may come before or after what it names. **A mark
that isn't refused is trusted, so look at it again when its page is redrawn.**

A mark is refused, with its row and exit code 2, if it has no page above it, has too few or too many
names, names something that its page doesn't have, or breaks a rule below. A balloon may only be named
once among its page's `attach` and `unscripted` rows.

**`read PANEL PANEL …`** gives the order of two or more panels, unclear or not, such as an inset and its
panel, or two strips that are read downward.

    read inset A
    read R1 R2 R3 R4 L1 L2 L3 L4

They're read in that order, in the stretch of the page's order that they held. They get no layout flag,
and their balloons are judged as on a clear page, though an inset's own still don't count as split. The
row must name all of an unclear group or none of it, and every panel that would be read between two
that it names. A page may have several such rows, but each panel may only be named once.

**`attach BALLOON PANEL`** reads a balloon as part of a panel, as for narration in the margin.

    balloon 0 1020 0 70 400 ナレーション: その夜、仕事場にて
    attach 0 A

Its rectangle gives its turn among that panel's balloons, and it's judged for order as they are, even
if the panel is unclear. It gets no placement correction. If it shares area with any panel, it must
share some with the one named, which catches a mark that's left behind when a balloon is moved.

**`unscripted BALLOON …`** names balloons that aren't meant to be in the script, such as sound effects.

    balloon se 400 100 100 100 効果音: ドン
    unscripted se

Their rows must still be valid, but the corrections are the same as if they'd been deleted. So a line
that only such a balloon says is lost. The last row counts them, and they don't affect the exit code.

    9 script lines: 9 lettered, 0 lost. 1 unscripted balloon. No corrections.

## The corrections

| Label | Meaning |
|-|-|
| layout | These panels have no clear reading order, as with an inset or a pinwheel. A balloon in one of them isn't judged against those in the others, until a `read` row orders them. |
| placement | The balloon is in no panel, or is split between two in a way that changes when it's read. Move it, or `attach` it. |
| order | The balloon will be read before or after its turn in the script. |
| lost | The line has no balloon. |
| speaker | The script gives these words to someone else. |
| wording | The balloon doesn't say its share of the line. Brackets mark what differs. |
| extra | The balloon pairs with no line, and isn't marked `unscripted`. |

An order correction names a balloon that stays where it is. If the balloon's neighbor in the script
has to move too, or is a lost line, one more row says how they go together:

      order      balloon 5 is read too late, and belongs before balloon 1
                   ミオ: 夢の中で描いてた
                   put it just after script row 1 and just before balloon 1 on page 2

A balloon is named by the page that it's on now. Lost lines that are neighbors go in the order of their
rows. In a book with no layout or placement flags, making the corrections leaves the dialogue in the
script's order with no second run, if the balloons that stay keep their reading order. Taking a balloon
out of a panel can reverse how its neighbors are read.

A wording correction may divide a line anew. Unless a balloon beside it already says its share, a
division never falls inside a word, or just before closing punctuation. It leaves each balloon some
words where it can. **Japanese words have no visible edges,** so there a division follows a space, a line
break or punctuation, or keeps one balloon's last character or the next one's first, which may still be
inside a word. If there's no such place, one balloon gets all the words. A line break in the script
gives it one.

Panels are read in tiers from the top, and each tier from the right, unless a `read` row says otherwise.
The balloons in a panel are read in tiers too. A line may span any number of balloons.
[NOTES.md](NOTES.md) has the finer rules.

## What's proved, and what's tested

The proofs start from the two files as they were read, and end before printing. **They take two things
on trust: the geometry, and the pairing,** which is the choice of balloons for each line and of their
order within it. If either is wrong, a correction can be wrong or a flag missing while every rule below
holds.

Given those, these rules are proved for every run that finishes. The claims are on `apply` in
src/marks.stet and `check` in src/review.stet, in terms that src/rules.stet defines.

- **Unscripted balloons.** A balloon is left out of the check just when an `unscripted` row names it,
  and each page counts those that are. The other rules are about the balloons that remain.
- **Reading.** Every balloon is read exactly once, on its own page, also after unclear panels are put
  in the script's order.
- **Marks.** Whatever the script says, the balloons of a `read` row's panels are read in that row's
  order, and no book passes if they're paired with the script in another. An attached balloon is read
  in its panel, and is never outside or split.
- **Pairing.** A balloon is paired with at most one line. A line is reported lost just when it has no
  balloon, and a balloon is reported extra just when it has no line.
- **Speakers.** A paired balloon gets a speaker correction just when its line has another speaker.
- **Wording.** A line that has balloons gets wording corrections just when they don't spell it. The
  whole line is then shared among them, and each that doesn't say its share is told to. None is told to
  say what it already says. A hyphen that could be a break may be read as one, or as the script's own.
- **Order.** A balloon is called out of order only if it's surely read on one side of the balloon that
  the correction names, and the pairing puts it on the other. Of any two such balloons, at least one is
  reported. "Surely" leaves out two balloons in different panels of an unclear group. It also leaves
  out a balloon with a placement correction against the rest of its page, and one that's split between
  two unclear panels against the rest of their group.
- **Layout.** Every group of panels that's found to be unclear either gets a flag or is wholly named by
  a `read` row, and never both. No other group gets a flag. The flag comes before every other kind of
  correction on its page. Balloons in different panels of a flagged group are never called out of order
  against one another.
- **Placement.** A balloon gets a placement correction just when it's found to be outside the panels
  or misleadingly split.
- **Pages.** A flag is under its panels' page, and a correction to a balloon is under that balloon's.

These are proved of a single text, in src/wording.stet and src/breaks.stet:

- **Line breaks and guides.** Adding one doesn't change a text's characters, unless the text is then
  refused. A line break can still change whether a hyphen is a break.
- **Refused guides.** A text is refused for its `《》` just when they nest or don't pair up, or a guide
  follows neither a word that a bar marks nor a character that may take one.
- **Broken words.** A balloon never passes with a wrong, missing or added character, apart from hyphens
  and what's never compared: spaces, guides, bars and invisible characters. It always passes for just
  what's typed in it. If it passes, it still does with more hyphens that are found to be breaks.

These are only tested:

- Finding the hyphens that could be breaks, and so that a broken word passes at all.
- Which characters may take a guide, and which count as invisible or as accents.
- Reading the files, which characters and names count as the same, printing, the exit codes and the
  order that a layout flag advises. Generated files check that no dialogue continues across a `#` row.
- The geometry: the order of the panels, which of them are unclear, which panel a balloon is in and
  how clearly, and the order of a panel's balloons. Generated grids check that staggered panels are
  unclear and straight tiers aren't, with slanted gutters within and around them.
- Which marks are refused, finding the panels and balloons that `read` and `attach` rows name, that a
  row's panels keep the stretch that they held, and the last row's count of unscripted balloons.
  Generated pages check against a plain model which `read` rows are refused, which balloons are astray
  and which pages pass. They also check that marking a balloon unscripted is the same as deleting it.
- Choosing the order of unclear panels, which balloons go with which line, and where a line is divided
  among them. Generated books, with clear and unclear pages and with lines that repeat, check that
  faithful lettering gets no corrections but the flags, and that one slip gets one correction. On a
  repeated line, that's only tested for a wrong speaker, and for a move on clear pages. They also check
  that the corrections give each line its words and speaker, and leave the unmoved balloons in order.
- That a line's first and last balloons keep their places if they say its ends, and that a rewritten
  line is divided where it could be lettered, both on generated lines. That one slip on a crowded
  unclear page gets one correction is tested on one scene, with its panels in generated orders.
- That breaks don't mislead those choices, so that a whole book that passes still does when its words
  are broken. Generated books check that, with lines that differ only in their hyphens. They also check
  that if the script has no hyphens, breaks change no correction.
- Where a lost line or a moved balloon is said to belong, with its "put it" row. On generated books
  with no flags, there's just one way to obey what's printed, and it gives the script. Their balloons
  are in one tier, so those that stay keep their order.
- That no correction is listed twice.
- That as few balloons as possible are called out of order, which is compared with trying every
  choice. That each of them has to move is checked on every run, which would stop if one didn't.

The pairing is a best guess where a line was both moved and rewritten, a very short one was moved, or
the same words are said nearby. That may get more corrections than it needs, such as a lost line and
an extra balloon. After mending a layout or a placement that was flagged, run the check again.

**Pairing is also a guess where unclear panels have a slip and hold too much dialogue to compare,**
roughly 1,000 characters. Of the balloons there that have a line's exact words, it prefers one with the
line's speaker. But if one person says the same thing twice, there or nearby, a correct balloon may still
be called out of order. A `read` row settles it.

A wide panel that overlaps staggered ones by more than a fifth is flagged with just the tier that it
overlaps, and the next tier is taken to be read after them. A `read` row that names them all settles it.

A volume of 2,000 lines takes under a tenth of a second, with or without marks, and about a second if
every page is left unclear and has a slip, or six with the longer lines of an English edition. If no
line matches, as with the wrong script or other names for all the speakers, it takes 1 to 12 seconds.
