#!/bin/sh
# Follows a real folder with the built program, with real thumbnail commands and signals.
set -eu

eventually() {
  tries=0
  until "$@" 2> /dev/null; do
    tries=$((tries + 1))
    [ "$tries" -lt 200 ] || { echo "never came true: $*"; cat log; exit 1; }
    sleep 0.1
  done
}

shows() { "$PROGRAM" show > shown && grep -qF -- "$1" shown; }
thumbnails_are() { [ "$(grep -c thumbnail.png storyboard/preview.html)" = "$1" ]; }
has_thumbnail() { grep -q "$1" storyboard/pictures/*.thumbnail.png; }
has_ended() { ! kill -0 "$1"; }

cat > shrink <<'END'
#!/bin/sh
if grep -q slow "$1"; then
  sleep 60 &
  echo $! > slow.pid
  wait
fi
cp "$1" "$2"
END
chmod +x shrink

mkdir out
echo cat > out/1.png
echo slow > out/2.png
"$PROGRAM" follow out --quiet 500ms --thumbnail ./shrink > log 2>&1 &
follower=$!
trap 'kill "$follower" 2> /dev/null || true' EXIT
eventually thumbnails_are 1
eventually test -s slow.pid
"$PROGRAM" frames 2.png 6

# A redraw keeps its frame count, and stops the obsolete command along with its own children.
echo dog > out/2.png
eventually thumbnails_are 2
eventually has_ended "$(cat slow.pid)"
shows '@2 2.png  frames 25-30'

# The drawing program replaces the whole folder.
mv out old
eventually grep -q 'still trying' log
mv old/2.png old/3.png
mv old/1.png old/2.png
echo bird > old/1.png
mv old out
eventually shows '@2 3.png  frames 49-54'

# The artist deletes the folder and makes a new one, and exports a redraw later.
rm -r out
mkdir out
eventually grep -q 'no panels' log
shows '@2 3.png  frames 49-54'
echo bird > out/1.png
echo cat > out/2.png
echo wolf > out/3.png
eventually has_thumbnail wolf
shows '@2 3.png  frames 49-54'
[ "$(grep -c 'no panels' log)" = 1 ]

# A file that's still open holds up its export, however long the writer pauses.
rm slow.pid
exec 3> out/4.png
printf sl >&3
eventually grep -q 'open for writing: 4.png' log
sleep 2
shows '3 panels'
echo ow >&3
exec 3>&-
eventually shows '4 panels'

# A signal stops the follower and its commands.
eventually test -s slow.pid
kill "$follower"
code=0
wait "$follower" || code=$?
[ "$code" = 143 ]
eventually has_ended "$(cat slow.pid)"

# A file that's open, but that the board already has, doesn't hold up a scan.
exec 3<> out/2.png
timeout 20 "$PROGRAM" scan out --quiet 1ms 3>&- | grep '^4 panels'
exec 3>&-

code=0
"$PROGRAM" scan out --quiet 1ms --thumbnail ./missing > log 2>&1 || code=$?
[ "$code" = 1 ]
grep -q "can't be run" log

# A follower whose folder is deleted leaves the next follower's board alone.
"$PROGRAM" follow out --quiet 1ms > log 2>&1 &
first=$!
trap 'kill "$first" "$follower" 2> /dev/null || true' EXIT
eventually grep -q '4 panels' log
rm -r storyboard
mkdir other
echo fish > other/1.png
"$PROGRAM" follow other --quiet 1ms > other.log 2>&1 &
follower=$!
eventually grep -q '1 panel' other.log
cp -r storyboard before
echo hare > out/5.png
eventually grep -q 'already being followed' log
code=0
wait "$first" || code=$?
[ "$code" = 1 ]
diff -r before storyboard
kill "$follower"
wait "$follower" || true
