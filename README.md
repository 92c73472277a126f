# Script Against Speech Balloons

`balloons` checks a manga's lettering against its latest script. It works out the order that the
balloons will be read in, pairs them with the script's lines, and prints by page what to correct:
lost lines, wrong speakers, outdated wording and misleading placement.

    stet build -o tmp/balloons
    tmp/balloons example/script.txt example/lettering.txt

    Page 1
      wording    balloon 2 differs from script row 2
                   lettered: まだ[二]ページも残ってる！
                   script:   まだ[三]ページも残ってる！
      speaker    balloon 3 should be spoken by ミオ (script row 3)
                   ハル: 知ってる
      lost       script row 5 has no balloon, and belongs after balloon 4 and before balloon 1 on page 2
                   ミオ: 夢の中で描いてた

    Page 2
      order      balloon 2 is read too early, and belongs after balloon 1
                   ミオ: 先生！

    Page 3
      layout     panels A, inset have no clear reading order
                   check by eye that their balloons read as 1, 2

    9 script lines: 8 lettered, 1 lost. 5 corrections.

It exits with 0 if there's nothing to correct, 1 if there is, 2 if a file can't be read or
understood, and 3 if the output was lost.

## The two files

Both are UTF-8 text. Blank rows are skipped, and so are rows that begin with `#`, which is the place
for headings and stage directions. An indented row continues the one above, as a line break.

**The script** has the dialogue in order, in either of these forms. `：` does as well as `:`.

    ハル「締切《しめきり》は今夜だよ」
    Old Man: You'll never
      make it in time.

A pronunciation guide follows its word in `《》`, and `｜` may mark where the word begins.

**The lettering list** has each page's panels and balloons, in any order. Each has a name of your
choice, and then `X Y WIDTH HEIGHT`, measured from the page's top left corner in any one unit. List a
two-page spread as one page.

    page 1
    panel A 0 0 1000 600
    balloon 1 820 40 140 260 ハル: 締切は
      今夜だよ

## The corrections

| Label | Meaning |
|-|-|
| layout | These panels have no clear reading order, as with an inset or a pinwheel. A balloon in one of them isn't judged against those in the others. |
| placement | The balloon is in no panel, or is split between two in a way that changes when it's read. |
| order | The balloon will be read before or after its turn in the script. |
| lost | The line has no balloon. |
| speaker | The script gives these words to someone else. |
| wording | The balloon doesn't say its share of the line. Brackets mark what differs. |
| extra | The balloon pairs with no line. |

Panels are read in tiers from the top, and each tier from the right. So are the balloons in a panel.
A line may span any number of balloons. [NOTES.md](NOTES.md) has the finer rules.

## What's proved, and what's tested

Proved, for every run that finishes:

- A balloon is paired with at most one line.
- Every line has a balloon, or is among the corrections as lost.
- Given a line and its balloons, a wording fault is found just when they don't spell the line between
  them, and a speaker fault for just those with another speaker. When a line is divided among its
  balloons, every character goes to exactly one.
- Adding a line break or a guide doesn't change the characters that are compared. That covers text
  once its accents and voicing marks are composed, and if it isn't refused for a broken guide.
- Given each balloon's turn in the reading and its rank in the script, every report of one out of
  order is true, and of any two that are the wrong way round, at least one is reported.
- An unclear layout is sorted before every other correction on its page.

Only tested: reading the files, deriving the reading order and noticing that it's unclear, choosing
which balloons go with which line, passing those results between the steps above, and printing.
Generated books check that faithful lettering gets no corrections, that one slip gets one correction,
and that making the corrections gives the script. The pairing is a best guess where a line was both
moved and rewritten, so that may be reported as a lost line and an extra balloon.

A volume of 2,000 lines takes under a tenth of a second. If no line matches, as with the wrong
script, it takes 5 to 12 seconds.
