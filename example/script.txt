# 第3話 決定稿
ハル「締切《しめきり》は今夜だよ。まだ三ページも残ってる！」
ミオ「知ってる」
ハル「じゃあ何で寝てるの？」
ミオ「夢の中で描いてた」

先生「差し入れだ」
ミオ「先生！」
先生「食べたら続きだぞ」

ハル「終わった……」
ミオ「朝だね」
