# Script Against Speech Balloons

`balloons` is a command for the people who check a manga's lettering against its latest script. You
give it the script, and a list of each page's panels and balloons. It works out the order that the
balloons will be read in, and pairs them with the script's lines. Then it prints, page by page, what to
correct: lost lines, wrong speakers, outdated wording and balloons that will be read out of order.

## Checking a chapter

The folder example/ has a chapter of three pages. This is its script, example/script.txt:

    # 第3話 決定稿
    ハル「締切《しめきり》は今夜だよ。まだ三ページも残ってる！」
    ミオ「知ってる」
    ハル「じゃあ何で寝てるの？」
    ミオ「夢の中で描いてた」

    先生「差し入れだ」
    ミオ「先生！」
    先生「食べたら続きだぞ」

    ハル「終わった……」
    ミオ「朝だね」

And this is what was lettered, example/lettering.txt. The four numbers after a panel's or a balloon's
name are its rectangle.

    page 1
    panel A   0   0 1000 600
    panel B 510 620  490 800
    panel C   0 620  490 800
    balloon 1 820  40 140 260 ハル: 締切は
      今夜だよ。
    balloon 2 600  80 160 300 ハル: まだ二ページも
      残《のこ》ってる！
    balloon 3  60 200 120 220 ハル: 知ってる
    balloon 4 820 660 140 300 ハル: じゃあ何で寝てるの？

    page 2
    panel A 0   0 1000 700
    panel B 0 720 1000 700
    balloon 1 100  60 140 260 先生: 差し入れだ
    balloon 2 800  60 120 200 ミオ: 先生！
    balloon 3 800 780 140 320 先生: 食べたら続きだぞ

    page 3
    panel A     0   0 1000 1420
    panel inset 60 900 400  400
    balloon 1 800  60 140 280 ハル: 終わった……
    balloon 2 300 940 120 200 ミオ: 朝だね

From the top of the project, build the command and give it the two files:

    stet build -o tmp/balloons
    tmp/balloons example/script.txt example/lettering.txt

It prints these corrections:

    Page 1
      wording    balloon 2 differs from script row 2
                   lettered: まだ[二]ページも残ってる！
                   script:   まだ[三]ページも残ってる！
      speaker    balloon 3 should be spoken by ミオ (script row 3)
                   ハル: 知ってる
      lost       script row 5 has no balloon, and belongs after balloon 4 and before balloon 1 on page 2
                   ミオ: 夢の中で描いてた

    Page 2
      order      balloon 2 is read too early, and belongs after balloon 1
                   ミオ: 先生！

    Page 3
      layout     panels A, inset have no clear reading order
                   check by eye that their balloons read as 1, 2

    9 script lines: 8 lettered, 1 lost. 5 corrections.

The script's first line spans two balloons, which is allowed. The line breaks, and the pronunciation
guides in `《》`, get no corrections either.

The command exits with 0 if there's nothing to correct, 1 if there is, 2 if a file can't be read or
understood, and 3 if the output was lost. Before you rely on a chapter that passes, read the
[limits](#limits).

## The two files

Both are UTF-8 text. Blank rows are skipped, and so are rows that begin with `#`, which is the place
for headings and stage directions. An indented row continues the one above, as a line break. It's
refused if the nearest row above that isn't blank begins with `#`, so to cut a line, put `#` at the very
start of each of its rows.

**The script** has the dialogue in order, in either of these forms, where `：` does as well as `:`. A
*line* is what one speaker says, however many *rows* of the file it takes.

    ハル「締切《しめきり》は今夜だよ」
    Old Man: You'll never
      make it in time.

A pronunciation guide follows its word in `《》`, and isn't checked. Unless `｜` marks where the word
begins, as in `｜100％《ひゃくパーセント》` or `｜Dr.《ドクター》`, the guide must follow one of these:

- a kanji, including 々, 〆, 〇 and rare ones such as 𠮷
- a letter that has case, such as A, é or Ω
- a digit from 0 to 9

Full-width forms count, and spaces, line breaks and invisible characters before the guide make no
difference. Any other guide is refused, in dialogue or a speaker's name in either file. Write a
quotation in `〈…〉`, so that it isn't taken for a guide.

**The lettering list** has each page's panels and balloons, in any order. Each has a name of your
choice, and then `X Y WIDTH HEIGHT`, measured from the page's top left corner in any one unit. List a
two-page spread as one page.

    page 1
    panel A 0 0 1000 600
    balloon 1 820 40 140 260 ハル: 締切は
      今夜だよ

## The corrections

Panels are read in tiers from the top, and each tier from the right. The balloons in a panel are read in
tiers too, and a line may span any number of them. Each correction begins with one of these labels. The
first two are called *flags*, and a [mark](#marks) such as `read` or `attach` can settle them.

| Label | Meaning |
|-|-|
| layout | These panels have no clear reading order, as with an inset or a pinwheel. A balloon in one of them isn't judged against those in the others, until a `read` row orders them. |
| placement | The balloon is in no panel, or is split between two in a way that changes when it's read. Move it, or `attach` it. |
| order | The balloon will be read before or after its turn in the script. |
| lost | The line has no balloon. |
| speaker | The script gives these words to someone else. |
| wording | The balloon doesn't say its share of the line. Brackets mark what differs. |
| extra | The balloon pairs with no line, and isn't marked `unscripted`. |

An order correction names a balloon that stays where it is. If the balloon's neighbor in the script
has to move too, or is a lost line, one more row says how they go together:

      order      balloon 5 is read too late, and belongs before balloon 1
                   ミオ: 夢の中で描いてた
                   put it just after script row 1 and just before balloon 1 on page 2

A balloon is named by the page that it's on now. Lost lines that are neighbors go in the order of their
rows. In a book with no flags, making the corrections leaves the dialogue in the script's order with no
second run, if the balloons that stay keep their reading order.

A wording correction may divide a line among its balloons anew, and leaves each of them some words where
it can. Unless a balloon beside it already says its share, a division never falls just before closing
punctuation, or inside a word in a language that puts spaces between them.

[NOTES.md](NOTES.md) has the finer rules.

## Broken words

The letterer may break a word with a hyphen at the end of a row. This passes for `That's unbelievable!`:

    balloon 1 800 40 150 300 Haru: That's unbe-
      lievable!

A break is `-`, `－` or `‐` (U+2010), between two letters that have case. A word may be broken anywhere,
and more than once. A row may also end with the script's own hyphen, as in `well-known`.

Any other added hyphen or dash gets a correction: one in the middle of a row, after a space, beside a
digit or Japanese text or at the very end of a balloon, and `--` or `—`. In the script and in speakers'
names, every hyphen counts.

A correction shows the balloon with its hyphens. A word that differs is bracketed whole, and a break
alone isn't.

    lettered: The manu- script needs [two] pages.
    script:   The manuscript needs [three] pages.

## Marks

A mark is a row of the lettering list that records what you've settled by eye, so that a finished
chapter can pass. It belongs to the page above it, and may come before or after what it names.

A mark is refused, with its row and exit code 2, if it has no page above it, has too few or too many
names, names something that its page doesn't have, or breaks a rule below. A balloon may only be named
once among its page's `attach` and `unscripted` rows.

**`read PANEL PANEL …`** gives the order of two or more panels, unclear or not, such as an inset and its
panel, or two strips that are read downward.

    read inset A
    read R1 R2 R3 R4 L1 L2 L3 L4

They're read in that order, in the stretch of the page's order that they held. They get no layout flag,
and their balloons are judged as on a clear page, though an inset's own still don't count as split. The
row must name all of an unclear group or none of it, and every panel that would be read between two
that it names. A page may have several such rows, but each panel may only be named once.

**`attach BALLOON PANEL`** reads a balloon as part of a panel, as for narration in the margin.

    balloon 0 1020 0 70 400 ナレーション: その夜、仕事場にて
    attach 0 A

Its rectangle gives its turn among that panel's balloons, and it's judged for order as they are, even
if the panel is unclear. It gets no placement correction. If it shares area with any panel, it must
share some with the one named, which catches a mark that's left behind when a balloon is moved.

**`unscripted BALLOON …`** names balloons that aren't meant to be in the script, such as sound effects.

    balloon se 400 100 100 100 効果音: ドン
    unscripted se

Their rows must still be valid, but the corrections are the same as if they'd been deleted. So a line
that only such a balloon says is lost. The last row counts them, and they don't affect the exit code.

    9 script lines: 9 lettered, 0 lost. 1 unscripted balloon. No corrections.

## Limits

### Mistakes that can pass

- A line whose speaker begins with `#`, such as `#18`, is skipped as a heading. Write `＃18`.
- A quotation in `《》` that follows a kanji, a letter or a digit is taken for a guide, so
  `通称《魔王》` passes for `通称《勇者》`. A stray bar lets a later quotation pass in the same way, as in
  `｜あ、彼は《魔王》だ`. Write quotations in `〈…〉`.
- A kanji's variant form, as in a name, may be neither checked nor shown. Check it by eye.
- Spaces aren't compared, so `now here` passes for `nowhere`. Nor are syllables, so a word passes
  wherever it's broken. Check both by eye.
- A balloon that barely overlaps a panel, or sticks well out of an inset, may get no placement
  correction. If it's read in the wrong panel, `attach` it to the right one.
- A mark that isn't refused is trusted, so look at it again when its page is redrawn.

### Corrections that can mislead

- Capitals, or dropped `、` and `。`, get corrections even if they're house style. Write both files in
  the same style.
- An indented `NAME: words` joins the line above. Begin each line at the very start of its row.
- Corrections leave out guides, and line breaks between Korean words, so letter from the script.
- The same words elsewhere can take the blame, nearby or far off, as in a partly lettered chapter. Check
  such pages against just their part of the script.
- Pairing is a best guess where a line was both moved and rewritten, or a very short one was moved. That
  may get more corrections than it needs, such as a lost line and an extra balloon.
- Pairing is also a guess where unclear panels have a mistake and hold too much dialogue to compare,
  roughly 1,000 characters. If one person says the same thing twice, there or nearby, a correct balloon
  may be called out of order. A `read` row settles it.
- A wide panel that overlaps staggered ones by more than a fifth is flagged with just the tier that it
  overlaps. So a correct balloon there may be called out of order against the next tier. A `read` row
  that names them all settles it.
- Japanese words have no visible edges. So a Japanese line is divided after a space, a line break or
  punctuation, or where it keeps one balloon's last character or the next one's first, which may be
  inside a word. If there's no such place, one balloon gets all the words. A line break in the script
  gives it a place.
- If a correction empties the middle one of three Japanese balloons, the division may follow that
  balloon's first or last character, inside a word: `手が震`, nothing, `えて線が引けない`. Divide the line
  yourself, since any division that spells it passes.
- Taking a balloon out of a panel, or marking it unscripted, can reverse how its neighbors are read. Run
  the check again after that, and after mending a layout or a placement that was flagged.

### Speed

A volume of 2,000 lines takes under a tenth of a second, with or without marks. If every page is left
unclear and has a mistake, it takes a second or two, or about seven with the longer lines of an English
edition. If no line matches, as with the wrong script or other names for all the speakers, it takes 1 to
12 seconds.

## What's proved, and what's only tested

`stet prove` checks the proofs, and `stet test --scripts` runs the tests.

### Proved

The proofs start from the two files as they were read, and end before printing. **They take two things
on trust: the geometry, and the pairing.** The geometry is what the rectangles say about the reading
order, and the pairing is the choice of balloons for each line and of their order within it. If either
is wrong, a correction can be wrong or a flag missing while every rule below holds.

Given those, these rules are proved for every run that finishes. The claims are on `apply` in
src/marks.stet and `check` in src/review.stet, in terms that src/rules.stet defines.

- **Unscripted balloons.** A balloon is left out of the check just when an `unscripted` row names it,
  and each page counts those that are. The other rules are about the balloons that remain.
- **Reading.** Every balloon is read exactly once, on its own page, also after unclear panels are put
  in the script's order.
- **Marks.** Whatever the script says, the balloons of a `read` row's panels are read in that row's
  order, and no book passes if they're paired with the script in another. An attached balloon is read
  in its panel, and is never outside or split.
- **Pairing.** A balloon is paired with at most one line. A line is reported lost just when it has no
  balloon, and a balloon is reported extra just when it has no line.
- **Speakers.** A paired balloon gets a speaker correction just when its line has another speaker.
- **Wording.** A line that has balloons gets wording corrections just when they don't spell it. The
  whole line is then shared among them, and each that doesn't say its share is told to. None is told to
  say what it already says. A hyphen that could be a break may be read as one, or as the script's own.
- **Order.** A balloon is called out of order only if it's surely read on one side of the balloon that
  the correction names, and the pairing puts it on the other. Of any two such balloons, at least one is
  reported. "Surely" leaves out two balloons in different panels of an unclear group. It also leaves
  out a balloon with a placement correction against the rest of its page, and one that's split between
  two unclear panels against the rest of their group.
- **Layout.** Every group of panels that's found to be unclear either gets a flag or is wholly named by
  a `read` row, and never both. No other group gets a flag. The flag comes before every other kind of
  correction on its page. Balloons in different panels of a flagged group are never called out of order
  against one another.
- **Placement.** A balloon gets a placement correction just when it's found to be outside the panels
  or misleadingly split.
- **Pages.** A flag is under its panels' page, and a correction to a balloon is under that balloon's.

These are proved of a single text, in src/wording.stet and src/breaks.stet:

- **Line breaks and guides.** Adding one doesn't change a text's characters, unless the text is then
  refused. A line break can still change whether a hyphen is a break.
- **Refused guides.** A text is refused for its `《》` just when they nest or don't pair up, or a guide
  follows neither a word that a bar marks nor a character that may take one.
- **Broken words.** A balloon never passes with a wrong, missing or added character, apart from hyphens
  and what's never compared: spaces, guides, bars and invisible characters. It always passes for just
  what's typed in it. If it passes, it still does with more hyphens that are found to be breaks.

### Only tested

These jobs are tested on cases that were written by hand, and where it says so, on generated ones too.

- **Reading the files** is only tested. That includes which characters and names count as the same, and
  which characters may take a guide, are invisible or are accents. Generated files check that no
  dialogue continues across a `#` row.
- **The geometry** is only tested. It decides the order of the panels, which of them are unclear, which
  panel a balloon is in and how clearly, and the order of a panel's balloons. Generated grids with
  slanted gutters check that staggered panels are unclear and straight tiers aren't.
- **The pairing** is only tested, as is the order that's chosen and advised for unclear panels.
  Generated books check that faithful lettering gets nothing but its flags, that one mistake gets one
  correction, and that making the corrections gives the script. Generated lines check that the first and
  last balloons keep their places if they say the line's ends. Two cases get less testing. In a repeated
  line, the only mistakes that are generated are a wrong speaker, and a move on clear pages. Unclear
  panels with too much dialogue to compare are generated from just one scene.
- **The details of a correction** are only tested. Generated lines check that a rewritten one is divided
  where it could be lettered. Generated books, with no flags and their balloons in one tier, check that
  there's just one way to obey what's printed about lost lines and moved balloons, and that it gives the
  script. That as few balloons as possible are told to move is compared with trying every choice. That
  each of them has to move is checked on every run, which would stop if one didn't.
- **Finding the hyphens that could be breaks** is only tested, and so it isn't proved that a broken word
  passes at all. Generated books check that one that passes still does when its words are broken, and
  that breaks change no correction if the script has no hyphens.
- **Checking the marks** is only tested. That covers which are refused, which panels and balloons they
  name, and that a `read` row's panels keep the stretch that they held. Generated pages are compared with
  a plain model, and check that marking a balloon unscripted is the same as deleting it.
- **Printing** is only tested, along with the last row's counts and the exit codes. Generated books check
  that each correction is printed just once.
