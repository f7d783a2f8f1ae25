#!/bin/sh
# Checks that the built program, $PROGRAM, says so when its report can't be written.
set -eu

if [ ! -w /dev/full ]; then
  echo "there's no /dev/full" > "$SKIP_FILE"
  exit 0
fi

cat > album.txt <<END
pack price: 1.00
single price: 1.50
order limit: 2
duplicates in a pack: no
class plain: 1-4
slots 2: plain
END

status=0
"$PROGRAM" album.txt > /dev/full 2> err || status=$?
test "$status" -eq 3
grep -q '^album: the report is incomplete: ' err
