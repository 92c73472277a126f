// Unclear pages that hold too much dialogue to compare the orders of their panels.
import random
import ./samples { printed }

const scene = """
  Haru: The deadline is tonight. We still have three pages left!
  Mio: I know.
  Haru: Then why are you asleep?
  Mio: I was drawing in my dreams.
  Haru: ...
  Sensei: I brought food. Eat it before it gets cold.
  Mio: Sensei!
  Haru: Thank you so much!
  Sensei: Back to work once you've eaten.
  Mio: Yes, sir.
  Editor: Hello? How are the pages coming along?
  Sensei: Fine.
  Haru: Huh?
  Editor: Really? That's just what you told me this time last month.
  Sensei: You're imagining things.
  Editor: The printer won't wait past six in the morning.
  Sensei: I know.
  Mio: Hey, who's drawing this background?
  Haru: You are.
  Mio: Huh?
  Haru: You lost the coin toss yesterday.
  Mio: That was best of three!
  Sensei: Keep it down.
  Haru: Sorry.
  Mio: Sorry.
  Sensei: ...
  Sensei: To tell the truth, I want to redraw the last page.
  Haru: Right now?!
  Sensei: The hero wouldn't cry there. He'd laugh.
  Mio: But we've already laid the tones!
  Sensei: Please.
  Haru: ...All right. Let's do it.
  Mio: Seriously?
  Haru: I never thought that face was right either.
  Mio: Oh, fine. I'll put the coffee on.
  Sensei: Two sugars.
  """

// The column and the row of each inset, in the order that they're meant to be read.
const scattered: List<(Int, Int)> = [
  (0, 2),
  (0, 1),
  (1, 3),
  (2, 3),
  (4, 1),
  (0, 0),
  (0, 3),
  (4, 2),
  (3, 0),
  (1, 1),
  (1, 2),
  (3, 2),
  (2, 2),
  (2, 1),
  (1, 0),
  (3, 1),
  (2, 0),
  (4, 0),
]

// Each inset has two balloons. They're named 1, 2, 3 and so on.
fn crowded_page(cells: [(Int, Int)], dialogue: Str) -> Text {
  var file = "page 1\npanel bg 0 0 2500 2000\n"
  for at, (x, y) in cells { file.add("panel P{at + 1} {500 * x} {500 * y} 490 490\n") }
  for at, said in dialogue.lines() {
    (x, y) = cells[at / 2]
    file.add("balloon {at + 1} {500 * x + 300 - 250 * (at % 2)} {500 * y + 50} 150 300 {said}\n")
  }

  file
}

const in_order = List.filled_by(36, at => "{at + 1}").join(", ")

test "one typo doesn't swap two speakers who say the same" {
  panels = "bg, P18, P5, P9, P8, P16, P17, P12, P14, P15, P13, P10, P6, P4, P11, P2, P3, P1, P7"
  expected = """
    Page 1
      layout     panels {panels} have no clear reading order
                   check by eye that their balloons read as {in_order}
      wording    balloon 29 differs from script row 29
                   lettered: The hero wouldn't cry there. He'd [lauhg].
                   script:   The hero wouldn't cry there. He'd [laugh].

    36 script lines: 36 lettered, 0 lost. 2 corrections.

    """
  expect printed(scene, crowded_page(scattered, scene.replace("laugh", "lauhg"))) == expected
}

// Each correction's label and what it's about, as in "wording balloon 29", leaving out the flag.
fn headlines(output: Str) -> List<Text> {
  output.lines()
    .filter(
      row => row.starts_with("  ")
        and not row.starts_with("   ")
        and not row.starts_with("  layout")
    )
    .map(row => row.words().list()[..3].join(" "))
}

type Slip = typo | wrong_speaker | lost_twin

test "wherever the insets are, one slip gets one correction and changes no advice" (
  seed: u32,
  slip: Slip,
) {
  var rng = random.new(seed), cells = copy scattered
  rng.shuffle(edit cells)

  // Besides the lines that two people say, one person now has two that are nearly the same.
  var lines = scene.replace("Right now?!", "Huh?!").lines().map(line => Text(line))
  var balloons = copy lines
  at = rng.below(lines.size)
  words = lines[at].cut(':').1 else panic("a line has a speaker")
  expected: Text = match slip {
    :typo => {
      balloons[at].add("x")
      "wording balloon {at + 1}"
    }
    :wrong_speaker => {
      balloons[at] = "Cat:{words}"
      "speaker balloon {at + 1}"
    }
    :lost_twin => {
      lines.insert(rng.below(lines.size), "Cat:{words}")
      "lost script row"
    }
  }

  output = printed(lines.join("\n"), crowded_page(cells, balloons.join("\n")))
  expect headlines(output) == [expected]
  expect output.contains("read as {in_order}\n")
}

test "a read row settles the pairing, even of what one person says twice" (seed: u32) {
  var rng = random.new(seed), cells = copy scattered
  rng.shuffle(edit cells)
  dialogue = scene.replace("Sensei:", "Haru:")
  row = "read bg {List.filled_by(cells.size, at => "P{at + 1}").join(" ")}"
  expect headlines(printed(dialogue, crowded_page(cells, dialogue.replace("laugh", "lauhg")) + row))
    == ["wording balloon 29"]
}
