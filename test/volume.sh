#!/bin/sh
# Runs the built program, $PROGRAM, on a whole volume: 250 pages, with 2,000 lines in 3,000 balloons.
set -eu

# Writes a script and its lettering, where every other line spans two balloons.
awk 'BEGIN {
  for (n = 0; n < 2000; n++) {
    if (n % 8 == 0) print "page " (n / 8 + 1) > "lettering"
    y = n % 8 * 100
    head = n "番目の台詞《せりふ》は、"
    tail = "これで" n "回目です"
    print "ハル「" head tail "」" > "script"
    print "panel p" n, 0, y, 1000, 90 > "lettering"
    if (n % 2 == 0) {
      print "balloon a" n, 800, y, 100, 80, "ハル: " head "\n  " tail > "lettering"
    } else {
      print "balloon a" n, 800, y, 100, 80, "ハル: " head > "lettering"
      print "balloon b" n, 100, y, 100, 80, "ハル: " tail > "lettering"
    }
  }
}'

# Checks a lettering list against the script, and then the exit code and the last row.
expect() {
  code=0
  "$PROGRAM" script "$1" > out || code=$?
  if [ "$code" != "$2" ] || [ "$(tail -n 1 out)" != "2,000 script lines: $3" ]; then
    echo "$1: expected $2 and '$3', but got $code and '$(tail -n 1 out)'"
    exit 1
  fi
}

expect lettering 0 "2,000 lettered, 0 lost. No corrections."

sed -e '/^balloon [ab]1001 /d' -e '/^balloon a1500 /s/ハル/ミオ/' -e '/^balloon b1999 /s/ 100 / 900 /' \
  lettering > slips
expect slips 1 "1,999 lettered, 1 lost. 3 corrections."
grep -q 'lost  *script row 1002 ' out
grep -q 'speaker  *balloon a1500 should be spoken by ハル' out
grep -q 'order  *balloon b1999 is read too early, and belongs after balloon a1999' out

# When every line has changed, nothing narrows the search.
sed 's/です$/だ/' lettering > outdated
expect outdated 1 "2,000 lettered, 0 lost. 2,000 corrections."

# With the pages numbered backward, all but one page's balloons move, and each is told its neighbors.
awk '/^page / { $2 = 251 - $2 } { print }' lettering > backward
expect backward 1 "2,000 lettered, 0 lost. 2,988 corrections."
[ "$(grep -c '^  *put it just ' out)" = 2988 ]

# Every page is unclear, with a panel behind the others, and every fifth line has changed.
awk '/^balloon a[0-9]*[05] / { sub(/台詞/, "言葉") } { print } /^page / { print "panel behind 0 0 1000 800" }' \
  lettering > unclear
expect unclear 1 "2,000 lettered, 0 lost. 650 corrections."
[ "$(grep -c '^  layout ' out)" = 250 ]
[ "$(grep -c '^  wording ' out)" = 400 ]
grep -q 'read as a8, a9, b9, a10, a11, b11, a12, a13, b13, a14, a15, b15$' out

# Marks settle those pages, though each line now begins in the margin, and has a sound effect.
awk '/^page / { printf "%s\nread behind", $0; for (n = 8 * $2 - 8; n < 8 * $2; n++) printf " p" n; print ""; next }
  /^balloon a/ {
    n = substr($2, 2)
    $3 = 1020
    print "attach a" n, "p" n
    print "unscripted se" n
    print "balloon se" n, 400, $4, 100, 80, "効果音: ドン"
  }
  { print }' unclear > marked
expect marked 1 "2,000 lettered, 0 lost. 2,000 unscripted balloons. 400 corrections."
sed 's/言葉/台詞/' marked > finished
expect finished 0 "2,000 lettered, 0 lost. 2,000 unscripted balloons. No corrections."

# Corrections that can't be written mustn't pass for corrections that were.
if [ -w /dev/full ]; then
  code=0
  "$PROGRAM" script slips > /dev/full 2> errors || code=$?
  [ "$code" = 3 ]
  grep -q '^balloons: the output is incomplete' errors
fi

# An English edition, with broken words in every balloon and rows that end in the script's hyphens.
awk 'BEGIN {
  for (n = 0; n < 2000; n++) {
    if (n % 8 == 0) print "page " (n / 8 + 1) > "broken"
    y = n % 8 * 100
    print "Haru: Manuscript " n " is well-known, and needs " n " unbelievable pages." > "script"
    print "panel p" n, 0, y, 1000, 90 > "broken"
    print "balloon a" n, 800, y, 100, 80, "Haru: Manu-\n  script " n " is well-\n  known," > "broken"
    print "balloon b" n, 100, y, 100, 80, "Haru: and needs " n " un-\n  be-\n  lievable pages." > "broken"
  }
}'
expect broken 0 "2,000 lettered, 0 lost. No corrections."

awk '/lievable/ && ++count % 5 == 0 { sub(/liev/, "leiv") } { print }
  /^page / { print "panel behind 0 0 1000 800" }' broken > misspelled
expect misspelled 1 "2,000 lettered, 0 lost. 650 corrections."
[ "$(grep -c 'lettered: and needs [0-9]* \[un- be- leivable\] pages.$' out)" = 400 ]

# Pages of 40 insets, too crowded to compare, each with a typo and eight people who say "...".
awk 'BEGIN {
  for (n = 0; n < 2000; n++) {
    if (n % 40 == 0) print "page " (n / 40 + 1) "\npanel behind 0 0 1000 4000" > "crowded"
    y = n * 17 % 40 * 100
    said = n % 5 == 2 ? "Extra " n ": ..." : "Haru: Manuscript " n " needs " n " more pages."
    print said > "script"
    if (n % 40 == 9) sub(/pages/, "pagse", said)
    print "panel p" n, 0, y, 1000, 90 > "crowded"
    print "balloon a" n, 800, y, 100, 80, said > "crowded"
  }
}'
expect crowded 1 "2,000 lettered, 0 lost. 100 corrections."
[ "$(grep -c '^  wording ' out)" = 50 ]
