#!/bin/sh
# Runs the built program, $PROGRAM, in an empty folder: through a pipe, and on large notices.
set -eu

# Sets a file with the given height and any width, and checks that it reads back the same.
round_trip() {
  "$PROGRAM" set --height "$2" ${3:+--width "$3"} "$1" > grid
  "$PROGRAM" read grid > back
  cmp "$1" back
}

# Prints its first argument many times, with no line breaks added.
repeat() {
  yes "$1" | head -n "$2" | tr -d '\n'
}

printf '｜森《もり》様。\n10時\n' > notice
printf '10　森も\n時　　り\n　　様\n　　︒\n' > expected
"$PROGRAM" set < notice > grid
diff expected grid
"$PROGRAM" set notice | "$PROGRAM" read | diff notice -

code=0
"$PROGRAM" set --height 1 notice > out 2> err || code=$?
test "$code" = 1
test ! -s out
grep -qF 'notice: line 1: ｜森《もり》 has to stay in one column, which needs --height 2' err

code=0
"$PROGRAM" set notice > /dev/full 2> err || code=$?
test "$code" = 3
grep -qF 'the output is incomplete' err

# 20,000 pages.
page='　10月15日、｜神楽《かぐら》を奉納します。
宮司　｜山田《やまだ》｜薫《かおる》
［＃改ページ］'
yes "$page" | head -n 60000 > pages
round_trip pages 10
round_trip pages 10 3

# One line of 2 MB, as many short columns and as a single tall one.
{ repeat '宮司｜山田《やまだ》様、10時。' 50000; echo; } > line
round_trip line 5
round_trip line 5 1
round_trip line 1000000

# Half a million prices and times, with a column on each sheet. A divided one would hold <-.
{ repeat '金３，０００円、9:30から。' 250000; echo; } > prices
round_trip prices 7 1
test "$(tr -d '\n' < grid | grep -oF -e '３︐０００' -e '9:30' | wc -l)" -eq 500000

# A number of a million digits has to be divided, in short columns and in tall ones.
{ printf '金'; repeat '1234,' 250000; echo '5円'; } > digits
round_trip digits 5
round_trip digits 500000

# A tall column at the left of very many short ones must not cost their product.
{ yes '春' | head -n 100000; repeat '秋' 100000; echo; } > ragged
round_trip ragged 100000
round_trip ragged 1000 200
