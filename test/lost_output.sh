#!/bin/sh
# A strip that couldn't be written in full has to be reported, or half a tune would get punched.
set -eu

if [ ! -w /dev/full ]; then
  echo "there's no /dev/full" > "$SKIP_FILE"
  exit 0
fi

echo 'C4 x.x' | "$PROGRAM" > strip

code=0
echo 'C4 x.x' | "$PROGRAM" > /dev/full 2> err || code=$?
[ "$code" = 3 ]
grep -q 'the output is incomplete' err

code=0
"$PROGRAM" --back strip > /dev/full 2> err || code=$?
[ "$code" = 3 ]
grep -q 'the output is incomplete' err
