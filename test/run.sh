#!/bin/sh
# Runs each command of the built program, $PROGRAM.
set -eu
table=$(dirname "$0")/../hub.table

test "$(echo 04123,express,23:10 | "$PROGRAM" legacy)" = '04123,express,23:10 -> chute 2'
test "$(echo 04123,express,23:10 | "$PROGRAM" sort "$table")" = '04123,express,23:10 -> chute 1'
"$PROGRAM" compare "$table" | grep -q '^03000-04999 .* chute 2  *chute 1 (EAST)$'

# A parcel's chute is printed before the next parcel arrives. If not, this waits until it times out.
mkfifo belt chutes
timeout 60 "$PROGRAM" sort "$table" < belt > chutes &
exec 3> belt 4< chutes
echo QA123,economy,01:59 >&3
read -r answer <&4
exec 3>&-
wait $!
test "$answer" = 'QA123,economy,01:59 -> chute 3'

# A cutoff that can have no effect is reported before the first parcel arrives.
{ cat "$table"; echo 'cutoff WEST economy 11:50'; } > slip.table
mkfifo messages
timeout 60 "$PROGRAM" sort slip.table < belt 2> messages &
exec 3> belt 4< messages
read -r message <&4
exec 3>&-
wait $!
test "$message" = \
  'chutes: slip.table: line 28: the cutoff has no effect, since the flight closes first, at 00:45'
