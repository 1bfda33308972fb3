# Each line has a character, a space, and the form that the character takes in a column.
、 ︑
。 ︒
， ︐
： ︓
； ︔
… ︙
‥ ︰
― ︱
＿ ︳
（ ︵
） ︶
｛ ︷
｝ ︸
〔 ︹
〕 ︺
【 ︻
】 ︼
〖 ︗
〗 ︘
《 ︽
》 ︾
〈 ︿
〉 ﹀
「 ﹁
」 ﹂
『 ﹃
』 ﹄
［ ﹇
］ ﹈

# The long vowel mark has no vertical form of its own, so it borrows the bar, which lies down.
ー ｜
｜ ￣
