// The C side of old_routine.stet.
// files: legacy
// cc: -O2 -Ilegacy legacy/chute.c
#include <stdlib.h>
#include "chute.h"
#include "stet.h"

static int service_number(Service service) {
  switch (service) {
    case Service_express: return SERVICE_EXPRESS;
    case Service_standard: return SERVICE_STANDARD;
    case Service_economy: return SERVICE_ECONOMY;
  }
  abort();
}

static uint8_t old_routine_chute(Bytes code, Service service, uint16_t hhmm) {
  // A zero byte in the code ends the string early, as it did when the scanner called the routine.
  Text string = stet_text((const char *)code.data, code.size);
  return chute_for(string.data, service_number(service), hhmm);
}
