#!/bin/sh
# Runs a command from the page in a real shell, for boards whose names can't be copied as they are.
set -eu

mkdir first second
for name in 1 2; do
  echo "first $name" > "first/$name.png"
  echo "second $name" > "second/$name.png"
done

for board in "$(printf 'caf\351')" "$(printf "Ann's\\r\$HOME")"; do
  "$PROGRAM" --board "$board" scan first --quiet 1ms
  "$PROGRAM" --board "$board" note @1 pan
  "$PROGRAM" --board "$board" scan second --quiet 1ms

  arguments=$(sed -n 's|.*<code>panels \(.* accept\)</code>.*|\1|p' "$board/preview.html" |
    sed -e "s/&#39;/'/g" -e 's/&quot;/"/g')
  [ "$(eval "\"\$PROGRAM\" $arguments")" = '1 settled, 0 left' ]
done
