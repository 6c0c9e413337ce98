#!/bin/sh
# Inserts a panel at the start of a board the size of a feature film's, which renumbers every file.
set -eu

export_from() {
  number=1
  for drawing in $(seq "$1" 3000); do
    echo "$drawing" > "out/p$number.png"
    number=$((number + 1))
  done
  "$PROGRAM" scan out --quiet 1ms
}

mkdir out
export_from 1
"$PROGRAM" frames p3000.png 48
"$PROGRAM" note p3000.png 'The end'

# Emptying the folder first changes nothing.
cp storyboard/board.json before.json
rm out/*.png
code=0
"$PROGRAM" scan out --quiet 1ms 2> errors || code=$?
[ "$code" = 1 ]
grep -q 'no panels' errors
cmp before.json storyboard/board.json

export_from 0

"$PROGRAM" show > shown
printf '%s\n' '00:50:00:00  @3000 p3001.png  frames 72001-72048' '    1. The end' > expected
tail -n 2 shown | diff expected -

# A slow export shelves the ending, whose redraw then comes with the rest of the film.
mkdir slow
cp out/p1.png slow
"$PROGRAM" scan slow --quiet 1ms
echo redrawn > out/p3001.png
"$PROGRAM" scan out --quiet 1ms
"$PROGRAM" show | tail -n 1 | grep '^Is @3000 now .* p3001.png?$'

# The whole film is one shot, which can't be fitted until that question is closed.
"$PROGRAM" shot film p1.png p3001.png
code=0
"$PROGRAM" fit film 4294967295 2> errors || code=$?
[ "$code" = 1 ]
grep -q 'question about @3000' errors
"$PROGRAM" settle @3000 p3001.png
"$PROGRAM" fit film 4294967295 > fitted
[ "$(wc -l < fitted)" -eq 3001 ]
"$PROGRAM" shots | grep -x 'film,1,3001,4294967295,00:00:00:00,49710:16:10:15'

# Every other panel's share rounds down to nothing, so each takes a frame from this one.
"$PROGRAM" fit film 3001 > fitted
"$PROGRAM" frames p1.png 4294967295
"$PROGRAM" fit film 3001 > fitted
[ "$(grep -c -e '-> 1$' fitted)" -eq 3001 ]

# All but the first panel are cut and cleared, apart from the ending, which has a note.
"$PROGRAM" scan slow --quiet 1ms
"$PROGRAM" show | grep '^@' | grep -v ' was p3001.png ' > expected
echo '2999 cleared, 1 left' >> expected
"$PROGRAM" clear > cleared
diff expected cleared
"$PROGRAM" show | tail -n 1 | grep -x '    1. The end'
"$PROGRAM" scan slow --quiet 1ms
[ "$(ls storyboard/pictures | wc -l)" -eq 2 ]
