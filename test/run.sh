#!/bin/sh
# Runs the built program, $PROGRAM, with its C routine.
set -eu

test "$(echo 04123,express,23:10 | "$PROGRAM" legacy)" = '04123,express,23:10 -> chute 2'
