import ./samples { refusal }

test "pages are sorted, and hold their panels and balloons" {
  pages =
    read("page 12\npanel A 0 -5 100.25 ５０\nballoon a 1 2 3 4 Old Man: Wait\n  for me\npage 3")
  expect pages.map(page => page.number) == [3, 12]
  rect = Rect { left: 0, top: -5_000, width: 100_250, height: 50_000 }
  expect pages[1].panels == [Panel { name: "A", rect }]

  balloon = pages[1].balloons[0]
  expect (balloon.name, balloon.speaker.name) == ("a", "Old Man")
  expect balloon.text.wording.show_all() == "Wait for me"
}

test "a balloon may still be blank" {
  expect read("page 1\nballoon a 1 2 3 4 ハル:")[0].balloons[0].text.wording.size() == 0
}

test "names may be used again on another page" {
  page = "panel 1 0 0 9 9\nballoon 1 0 0 9 9 A: Hi"
  expect read("page 1\n{page}\npage 2\n{page}").size == 2
}

test "a mistake is refused with its row" {
  expect refusal("# To do") == "1: there are no pages"
  expect refusal("panel A 0 0 1 1") == "1: a panel needs a page above it"
  expect refusal("page 1\nbaloon a")
    == "2: expected page, panel or balloon, or a mark: read, attach or unscripted"
  expect refusal("page 1\npage 1") == "2: page 1 is listed twice"
  expect refusal("page one") == "1: expected a page number"
  expect refusal("page -1") == "1: a page number can't be negative"
  expect refusal("page 1\n  panel A") == "1: didn't expect \"panel A\""
  expect refusal("page 1\npanel 0 0 1 1") == "2: expected a name, and then X Y WIDTH HEIGHT"
  expect refusal("page 1\npanel A 0 0 1 1 1") == "2: didn't expect \"1\""
  expect refusal("page 1\npanel A 0 0 0 1") == "2: a width or a height must be at least 0.001"
  expect refusal("page 1\npanel A 1e307 0 1 1") == "2: 1e307 is more than 1,000,000 away from 0"
  expect refusal("page 1\npanel A 0 0 1 1\npanel A 2 0 1 1") == "3: page 1 already has a panel A"
  expect refusal("page 1\nballoon a 0 0 1 1 Hi") == "2: expected NAME: words, or NAME「words」"
  expect refusal("page 1\nballoon a 0 0 1 1 A: x\nballoon a 0 0 1 1 A: y")
    == "3: page 1 already has a balloon a"
}
