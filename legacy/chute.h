/* The hub's original routing routine. */
#ifndef CHUTE_H
#define CHUTE_H

enum { CHUTE_HAND = 0, CHUTE_EAST, CHUTE_SOUTH, CHUTE_NORTH, CHUTE_WEST, CHUTE_ISLANDS, CHUTE_LATE, CHUTE_HOLD = 99 };
enum { SERVICE_EXPRESS, SERVICE_STANDARD, SERVICE_ECONOMY };

/* When each flight closes, as HHMM, by its chute. */
extern const int chute_closes_at[CHUTE_LATE + 1];

/* Returns the chute for a parcel that arrives at HHMM. */
int chute_for(const char *postal_code, int service, int hhmm);

#endif
