#!/bin/sh
# A report that can't be written mustn't pass for a complete one.
if [ ! -w /dev/full ]; then
  echo "there's no /dev/full" > "$SKIP_FILE"
  exit 0
fi

example=$(dirname "$0")/../example
"$PROGRAM" "$example/rules.json" "$example/bottle.json" > /dev/full 2> errors
[ $? -eq 3 ] && grep -q "^recyclability: the output is incomplete" errors
