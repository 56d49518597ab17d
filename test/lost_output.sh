#!/bin/sh
# A script that saves an expression has to learn if it wasn't saved.
if [ ! -c /dev/full ]; then
  echo "this needs /dev/full" > "$SKIP_FILE"
  exit 0
fi

"$PROGRAM" collapse u+r u+w > /dev/full 2> errors
test $? = 3 && grep -q '^filemode: output was lost' errors
