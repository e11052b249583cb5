#!/bin/sh
# When chutes can't be printed, a command has to say so and stop, even though the belt keeps running.
set -eu
table=$(dirname "$0")/../hub.table

if [ ! -c /dev/full ]; then
  echo 'this machine has no /dev/full' > "$SKIP_FILE"
  exit 0
fi

# A parcel a second, until nobody is reading. It's far too slow to fill a buffer before the timeout.
belt() { while echo 04123,express,23:10; do sleep 1; done 2> /dev/null; }

expect_stop() {
  status=0
  belt | timeout 30 "$PROGRAM" "$@" > /dev/full 2> errors || status=$?
  echo "exit $status" >> errors
  printf 'chutes: "standard output": the disk is full\nexit 2\n' | diff - errors
}

expect_stop compare "$table"
expect_stop sort "$table"
expect_stop legacy
