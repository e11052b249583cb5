/* This is the routine that the table replaces. The comparison has to see what it really does, so
   don't mend it. It reads a code as a number, which loses leading zeros (04123 is taken to be in
   area 41) and stops at a letter (7A123 is taken to be in area 7, and QA123 is no number at all). */
#include <stdlib.h>
#include "chute.h"

const int chute_closes_at[CHUTE_LATE + 1] = {
  [CHUTE_EAST] = 130, [CHUTE_SOUTH] = 200, [CHUTE_NORTH] = 200,
  [CHUTE_WEST] = 45, [CHUTE_ISLANDS] = 2330, [CHUTE_LATE] = 330,
};

/* The shift starts at noon, so 0130 counts as 2530. */
static int shift_time(int hhmm) { return hhmm < 1200 ? hhmm + 2400 : hhmm; }

static int is_open(int chute, int hhmm) { return shift_time(hhmm) < shift_time(chute_closes_at[chute]); }

int chute_for(const char *postal_code, int service, int hhmm) {
  long zip = strtol(postal_code, NULL, 10);
  long area = zip;
  int chute;

  if (zip <= 0 || zip > 99999) return CHUTE_HAND;
  while (area > 99) area /= 10; /* the first two digits */

  if (zip >= 96700 && zip <= 96999) chute = CHUTE_ISLANDS;
  else if (area < 30) chute = CHUTE_EAST;
  else if (area < 50) chute = CHUTE_SOUTH;
  else if (area < 70) chute = CHUTE_NORTH;
  else chute = CHUTE_WEST;

  if (is_open(chute, hhmm)) return chute;
  if (chute == CHUTE_ISLANDS && service != SERVICE_ECONOMY && is_open(CHUTE_WEST, hhmm)) return CHUTE_WEST;
  if (service == SERVICE_EXPRESS && is_open(CHUTE_LATE, hhmm)) return CHUTE_LATE;
  return CHUTE_HOLD;
}
