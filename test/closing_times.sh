#!/bin/sh
# The comparison only runs the C routine at noon and at its closing times. This checks that its
# answers change at no other minute, for every valid code. The proof of the comparison assumes that.
set -eu
legacy=$(dirname "$0")/../legacy

cat > closing_times.c <<'END'
#include <stdio.h>
#include "chute.h"

static int is_turning_point(int hhmm) {
  for (int chute = CHUTE_EAST; chute <= CHUTE_LATE; chute++) {
    if (chute_closes_at[chute] == hhmm) return 1;
  }
  return hhmm == 1200;
}

int main(void) {
  int clock[1440], may_change[1440];
  for (int minute = 0; minute < 1440; minute++) {
    clock[minute] = (12 + minute / 60) % 24 * 100 + minute % 60;
    may_change[minute] = is_turning_point(clock[minute]);
  }

  const char *symbols = "0123456789ABCDEFGHIJKLMNOPQRSTUVWXYZ";
  for (int number = 0; number < 36 * 36 * 1000; number++) {
    char code[6];
    snprintf(code, sizeof code, "%c%c%03d", symbols[number / 36000], symbols[number / 1000 % 36], number % 1000);
    for (int service = SERVICE_EXPRESS; service <= SERVICE_ECONOMY; service++) {
      int before = -1;
      for (int minute = 0; minute < 1440; minute++) {
        int chute = chute_for(code, service, clock[minute]);
        if (chute != before && !may_change[minute]) {
          printf("%s changes chute at %04d, which isn't a closing time\n", code, clock[minute]);
          return 1;
        }
        before = chute;
      }
    }
  }
  return 0;
}
END

"${CC:-cc}" -O2 -I"$legacy" -o closing_times closing_times.c "$legacy/chute.c"
./closing_times
