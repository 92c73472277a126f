page 1
panel A   0   0 1000 600
panel B 510 620  490 800
panel C   0 620  490 800
balloon 1 820  40 140 260 ハル: 締切は
  今夜だよ。
balloon 2 600  80 160 300 ハル: まだ二ページも
  残《のこ》ってる！
balloon 3  60 200 120 220 ハル: 知ってる
balloon 4 820 660 140 300 ハル: じゃあ何で寝てるの？

page 2
panel A 0   0 1000 700
panel B 0 720 1000 700
balloon 1 100  60 140 260 先生: 差し入れだ
balloon 2 800  60 120 200 ミオ: 先生！
balloon 3 800 780 140 320 先生: 食べたら続きだぞ

page 3
panel A     0   0 1000 1420
panel inset 60 900 400  400
balloon 1 800  60 140 280 ハル: 終わった……
balloon 2 300 940 120 200 ミオ: 朝だね
