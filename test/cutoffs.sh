#!/bin/sh
# The comparison only runs the C routine at noon and at its cutoffs. This checks that its answers
# change at no other minute, for every number that it can read a code as.
set -eu
legacy=$(dirname "$0")/../legacy

cat > cutoffs.c <<'END'
#include <stdio.h>
#include "chute.h"

static int is_turning_point(int hhmm) {
  for (int chute = CHUTE_EAST; chute <= CHUTE_LATE; chute++) {
    if (chute_closes_at[chute] == hhmm) return 1;
  }
  return hhmm == 1200;
}

int main(void) {
  int clock[1440], may_change[1440];
  for (int minute = 0; minute < 1440; minute++) {
    clock[minute] = (12 + minute / 60) % 24 * 100 + minute % 60;
    may_change[minute] = is_turning_point(clock[minute]);
  }

  for (int number = 0; number <= 99999; number++) {
    char code[6];
    snprintf(code, sizeof code, "%05d", number);
    for (int service = SERVICE_EXPRESS; service <= SERVICE_ECONOMY; service++) {
      int before = -1;
      for (int minute = 0; minute < 1440; minute++) {
        int chute = chute_for(code, service, clock[minute]);
        if (chute != before && !may_change[minute]) {
          printf("%s changes chute at %04d, which isn't a cutoff\n", code, clock[minute]);
          return 1;
        }
        before = chute;
      }
    }
  }
  return 0;
}
END

"${CC:-cc}" -O2 -I"$legacy" -o cutoffs cutoffs.c "$legacy/chute.c"
./cutoffs
