import ./samples

fn passes(lettered: Str, line: Str) -> Bool {
  says(samples.glyphs(lettered), Wording.read(line).chars)
}

test "a word may be broken anywhere, and more than once, with any of the three hyphens" {
  expect passes(
    "unbe{each("-", "－", "\u{2010}")}{each("", "  ", "\u{3000}")}\nlievable",
    "unbelievable",
  )
  expect passes("m-\ni-\nsunder-\nstandin-\ng", "misunderstanding")
  expect passes("ＩＭＰＯＳ－\nＳＩＢＬＥ！", "IMPOSSIBLE!")
}

test "the letters may be any that have case, with any accents" {
  letter = each("a", "É", "Ω", "ж", "ß", "ǅ", "e\u{301}", "q\u{323}\u{301}")
  expect passes("{letter}-\n{letter}", letter.repeat(2))
}

test "guides, bars and invisible characters beside a break make no difference" {
  expect passes(
    each("DN《よみ》-\nA", "｜DN-《よみ》\nA", "DN-\n｜A《よみ》", "DN\u{200b}-\u{200b}\nA"),
    "DNA",
  )
}

test "any other added hyphen or dash is wording" {
  expect not passes("dead{each("-", "- ", " -\n", "\n-", "\n-\n", "--\n", "-\n-")}line", "deadline")
  expect not passes("dead{each("—", "–", "−", "\u{2011}", "ー")}\nline", "deadline")
  expect not passes(each("deadline-", "deadline-\n", "-\ndeadline"), "deadline")
  expect not passes("｜dead-《よ\nみ》line", "deadline")
}

test "so is one beside anything but a letter that has case" {
  other = each("1", "２", "は", "本", "한", "'", "!", "Ⓐ", "Ⅷ", "1\u{301}")
  expect not passes("a-\n{other}", "a{other}")
  expect not passes("{other}-\na", "{other}a")
}

test "a row may end with the script's own hyphen" {
  expect passes(each("well-\nknown", "well－\nknown", "we-\nll-\nkno-\nwn"), "well-known")
  expect passes("re-\nsign or re-\nsign", each("re-sign or resign", "resign or re-sign"))
  expect passes("well\u{2010}\nknown", "well\u{2010}known")
}

test "a break doesn't stand for a hyphen that's elsewhere, or for another kind" {
  expect not passes(each("wel-\nlknown", "wellk-\nnown", "well\u{2010}\nknown"), "well-known")
  expect not passes("well-\nknown", "well--known")
}

test "a hyphen at the end of one of the script's rows is wording" {
  expect not passes("unbelievable", "unbe-\nlievable")
}

test "a break hides no wrong, missing or added letter" {
  expect not passes(
    each("unba-\nlievable", "unb-\nlievable", "unbe-\nievable", "unbel-\nlievable", "unbe-\nliev"),
    "unbelievable",
  )
}
