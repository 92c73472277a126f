Page 1
  wording    balloon 2 differs from script row 2
               lettered: まだ[二]ページも残ってる！
               script:   まだ[三]ページも残ってる！
  speaker    balloon 3 should be spoken by ミオ (script row 3)
               ハル: 知ってる
  lost       script row 5 has no balloon, and belongs after balloon 4 and before balloon 1 on page 2
               ミオ: 夢の中で描いてた

Page 2
  order      balloon 2 is read too early, and belongs after balloon 1
               ミオ: 先生！

Page 3
  layout     panels A, inset have no clear reading order
               check by eye that their balloons read as 1, 2

9 script lines: 8 lettered, 1 lost. 5 corrections.
