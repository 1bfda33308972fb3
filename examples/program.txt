秋の例大祭

　10月15日、｜神楽《かぐら》「｜大蛇《おろち》」を奉納します。
宮司　｜山田《やまだ》｜薫《かおる》
［＃改ページ］
協賛　｜百舌鳥《もず》商店
