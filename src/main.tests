// These tests run the real main on a simulated machine.
import server/scenarios { CommandResult, run_command, write_file }
import ./samples

const example_script: [u8] = embed "../example/script.txt"
const example_lettering: [u8] = embed "../example/lettering.txt"
const example_corrections: [u8] = embed "../example/corrections.txt"

pub fn with_tool(scene: fn()) { scenarios.run(main, autostart: false, scene) }

pub fn check_files(script_file: [u8], lettering_file: [u8]) -> CommandResult {
  write_file("script", script_file)
  write_file("pages", lettering_file)
  run_command("script pages")
}

test "the example in the README" with scenarios {
  with_tool(() => {
    expect check_files(example_script, example_lettering)
      == CommandResult { exit_code: 1, stdout: example_corrections.utf8_lossy() }
  })
}

test "lettering that follows the script exits with 0" with scenarios {
  with_tool(() => {
    expect check_files("A: Wait for me!", samples.lettering_file("A: Wait\n for/A: me!"))
      == CommandResult { stdout: "1 script line: 1 lettered, 0 lost. No corrections.\n" }
  })
}

test "files may be joined, and their characters and numbers typed in several ways" with scenarios {
  script_file = "\u{feff}# Chapter 1\r\nOld Man: Only 2 pages left!\r\n"
    + "\u{feff}# Chapter 2\r\nミオ：ありか\u{3099}とう\r\n"
  pages = """
    page １０
    panel A 0 0 182.5 128.25
    balloon 1 150.5 10 20 40 ミオ: ありがとう
    page 9
    panel A -3 -3 188 131
    balloon 1 150 10 20 40 OLD MAN: Only ２ pages left！
    """
  with_tool(() => {
    expect check_files(script_file, pages)
      == CommandResult { stdout: "2 script lines: 2 lettered, 0 lost. No corrections.\n" }
  })
}

test "the corrections that the example doesn't show" with scenarios {
  pages = """
    page 4
    panel R 510 0 490 600
    panel L 0 0 490 600
    balloon a 900 250 50 100 A: Two
    balloon b 445 0 120 100 A: Three
    balloon c 0 250 50 100 A: Four
    balloon d 0 700 50 100 B:
    page 5
    panel A 0 0 900 900
    balloon e 0 0 50 100 A: One
    """
  expected = """
    Page 4
      placement  balloon b could be read as part of panel R or panel L
                   A: Three
      placement  balloon d isn't in any panel
                   B: (blank)
      extra      balloon d pairs with no script line
                   B: (blank)

    Page 5
      order      balloon e is read too late, and belongs before balloon a on page 4
                   A: One

    4 script lines: 4 lettered, 0 lost. 4 corrections.

    """
  with_tool(() => {
    expect check_files("A: One\nA: Two\nA: Three\nA: Four", pages)
      == CommandResult { exit_code: 1, stdout: expected }
  })
}

test "each flag advises on its own panels, and comes before the order corrections" with scenarios {
  pages = """
    page 1
    panel top 0 0 900 90
    panel R 510 100 390 600
    panel r 600 400 200 200
    panel L 0 100 490 600
    panel l 100 400 200 200
    balloon a 100 0 50 50 A: One
    balloon b 800 110 50 50 A: Four
    balloon c 600 110 50 50 A: Three
    balloon d 650 450 50 50 A: Two
    balloon e 400 110 50 50 A: Five
    balloon f 150 450 50 50 A: Six
    """
  expected = """
    Page 1
      layout     panels R, r have no clear reading order
                   check by eye that their balloons read as d, c, b
      layout     panels L, l have no clear reading order
                   check by eye that their balloons read as e, f
      order      balloon b is read too early, and belongs after balloon c
                   A: Four

    6 script lines: 6 lettered, 0 lost. 3 corrections.

    """
  with_tool(() => {
    expect check_files("A: One\nA: Two\nA: Three\nA: Four\nA: Five\nA: Six", pages)
      == CommandResult { exit_code: 1, stdout: expected }
  })
}

test "a finished chapter passes once it's marked" with scenarios {
  script_file = """
    ナレーション「その夜、仕事場にて」
    ハル「締切は今夜だよ」
    ミオ「知ってる」
    ハル「先生はどこ？」
    ミオ「屋上で寝てる」
    ハル「起こしてきて」
    ミオ「いやだよ」
    """
  pages = """
    page 1
    read inset A
    panel A 0 0 900 600
    panel inset 50 300 300 250
    balloon 0 920 0 70 400 ナレーション: その夜、仕事場にて
    balloon 1 100 320 120 200 ハル: 締切は今夜だよ
    balloon 2 700 40 140 260 ミオ: 知ってる
    balloon se 400 100 100 100 効果音: ドン
    attach 0 inset
    unscripted se
    page 2
    panel R1 510 0 490 300
    panel R2 510 320 490 300
    panel L1 0 0 490 300
    panel L2 0 320 490 300
    balloon 1 800 20 140 200 ハル: 先生はどこ？
    balloon 2 800 340 140 200 ミオ: 屋上で寝てる
    balloon 3 300 20 140 200 ハル: 起こしてきて
    balloon 4 300 340 140 200 ミオ: いやだよ
    read R1 R2 L1 L2
    """
  summary = "7 script lines: 7 lettered, 0 lost. 1 unscripted balloon. No corrections.\n"
  with_tool(() => {
    expect check_files(script_file, pages) == CommandResult { stdout: summary }
  })
}

test "broken words pass" with scenarios {
  script_file = """
    Narrator: Meanwhile, upstairs.
    Haru: It's a misunderstanding! Read my résumé.
    Mio: IMPOSSIBLE!
    """
  pages = """
    page 1
    panel A 0 0 1000 600
    balloon 0 1020 0 70 400 Narrator: Mean-{"  "}
      while,
      up\u{2010}
      stairs.
    attach 0 A
    balloon 1 800 40 150 300 Haru: It's a mis-
      under-
      stand-
      ing!
    balloon 2 600 40 150 300 Haru: Read my ré-
      sumé.
    balloon 3 400 40 150 300 Mio: ＩＭＰＯＳ－
      ＳＩＢＬＥ！
    """
  with_tool(() => {
    expect check_files(script_file, pages)
      == CommandResult { stdout: "3 script lines: 3 lettered, 0 lost. No corrections.\n" }
    expect check_files(
      "Haru: That's unbelievable!",
      samples.lettering_file("Haru: That's unbe-\n  lievable!"),
    ) == CommandResult { stdout: "1 script line: 1 lettered, 0 lost. No corrections.\n" }
  })
}

test "a speaker's name can't be broken" with scenarios {
  with_tool(() => {
    expect check_files("Haru: Hi", samples.lettering_file("Ha-\n  ru: Hi")).stdout
      .contains("balloon 1 should be spoken by Haru")
  })
}

test "dialogue can't control the terminal" with scenarios {
  with_tool(() => {
    expect check_files("A: \u{1b}[2J", "page 1").stdout.contains("A: \u{fffd}[2J")
  })
}

fn refused(message: Str) -> CommandResult {
  CommandResult { exit_code: 2, stderr: "balloons: {message}\n" }
}

test "a file that can't be read or understood exits with 2" with scenarios {
  with_tool(() => {
    expect run_command("x y") == refused("x: no such file or folder")
    expect check_files("A: Hi\nB:", "page 1") == refused("script:2: this line has no words")
    expect check_files("A: Hi", "\npage") == refused("pages:2: expected a page number")
    expect check_files([0x82, 0xa0], "page 1").stderr.contains("UTF-8")
    expect run_command("script").exit_code == 2
  })
}

test "so does a mark that breaks a rule" with scenarios {
  part_of_group = """
    page 1
    panel A 0 0 1000 1000
    panel clock 600 100 300 300
    panel window 100 600 300 300
    balloon 1 100 100 140 260 Haru: The deadline is tonight.
    read clock A
    """
  skipping = """
    page 1
    panel R1 510 0 490 300
    panel R2 510 320 490 300
    panel L1 0 0 490 300
    panel L2 0 320 490 300
    read R1 R2
    balloon 1 800 20 140 200 Haru: The deadline is tonight.
    """
  left_behind = """
    page 1
    panel A 510 0 490 600
    panel B 0 0 490 600
    attach 1 A
    balloon 1 100 40 140 260 Haru: The deadline is tonight.
    """
  line = "Haru: The deadline is tonight."
  rule = "a read row can't skip a panel, or name only part of an unclear group"
  with_tool(() => {
    expect check_files(line, part_of_group) == refused("pages:6: {rule}: add window")
    expect check_files(line, skipping) == refused("pages:6: {rule}: add L1")
    expect check_files(line, left_behind)
      == refused("pages:4: balloon 1 lies in panel B, and no part of it is in A")
  })
}

const needs_word = "a guide in 《…》 must follow a kanji, a letter with case or a digit:"
  + " put ｜ before its word, or use 〈…〉 for a quotation"

test "words that are quoted in 《》 are refused, in either file" with scenarios {
  with_tool(() => {
    expect check_files(
      "# 第1話\nハル「彼は《魔王》だ」\n",
      samples.lettering_file("ハル: 彼は〈勇者〉だ"),
    ) == refused("script:2: {needs_word}")
    expect check_files("ハル「待て――」\n", samples.lettering_file("ハル: 待て――《聞こえるか》"))
      == refused("pages:3: {needs_word}")
  })
}

test "so they are in a speaker's name" with scenarios {
  with_tool(() => {
    expect check_files("ハル《兄》: 待て", samples.lettering_file("ハル: 待て"))
      == refused("script:1: {needs_word}")
    expect check_files("ハル: 待て", samples.lettering_file("ハル《弟》: 待て"))
      == refused("pages:3: {needs_word}")
  })
}

test "a guide may follow a kanji, a letter with case, a digit or a word with a bar" with scenarios {
  script_file = """
    ハル「時々《ときどき》𠮷《よし》田のＤＮＡ《ディーエヌエー》を２《ふた》つ｜調べる《しらべる》」
    ミオ「本気
      《マジ》？　Ω《オメガ》は｜100％《ひゃくパーセント》だ」
    """
  pages = samples.lettering_file("ハル: 時々𠮷田のDNAを2つ調べる/ミオ: 本気？Ωは100%だ")
  with_tool(() => {
    expect check_files(script_file, pages)
      == CommandResult { stdout: "2 script lines: 2 lettered, 0 lost. No corrections.\n" }
  })
}

test "a damaged file is checked or refused" (position: u16, new_byte: u8?, is_script: Bool)
    with scenarios {
  var files = [copy example_script, copy example_lettering]
  edit file = files[if is_script { 0 } else { 1 }]
  at = Int(position) % file.size
  if new_byte is some(byte) { file[at] = byte } else { file.truncate(at) }
  with_tool(() => {
    outcome = check_files(files[0], files[1])
    expect (outcome.exit_code, outcome.stdout.is_empty(), outcome.stderr.is_empty()) is (
      1,
      false,
      true,
    ) | (2, true, false)
  })
}

test "the indented row of a line that's cut with # is refused, in either file" with scenarios {
  cut_line =
    "Haru: Good morning.\n# Old Man: You'll never\n  make it in time.\nMio: Sorry I'm late.\n"
  cut_balloon = samples.lettering_file("Haru: Good morning.")
    + "# balloon 2 820 40 150 300 Old Man: You'll never\n\n  make it in time.\n"
  advice = "an indented row can't follow a # row: begin it with # too, or move the # row"
  with_tool(() => {
    expect check_files(cut_line, samples.lettering_file("Haru: Good morning./Mio: Sorry I'm late."))
      == refused("script:3: {advice}")
    expect check_files("Haru: Good morning.\n", cut_balloon) == refused("pages:6: {advice}")
  })
}

test "so is a second speech on an indented row" with scenarios {
  pages = samples.lettering_file("ハル: 締切は今夜だよ/ミオ: 知ってる")
  with_tool(() => {
    expect check_files("# 第1話\nハル「締切は今夜だよ」\n　ミオ「知ってる」\n", pages)
      == refused("script:2: each NAME「words」 needs a row of its own, with no indent")
  })
}
