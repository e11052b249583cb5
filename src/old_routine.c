// The C side of old_routine.stet.
// files: legacy
// cc: -O2 -Ilegacy legacy/chute.c
#include <stdlib.h>
#include <string.h>
#include "chute.h"
#include "stet.h"

static int service_number(Service service) {
  switch (service) {
    case Service_express: return SERVICE_EXPRESS;
    case Service_standard: return SERVICE_STANDARD;
    case Service_economy: return SERVICE_ECONOMY;
  }
  abort();
}

static uint8_t old_routine_chute(Bytes code, Service service, uint16_t hhmm) {
  // A zero byte in the code ends the string early, as it did when the scanner called the routine.
  Text string = stet_text((const char *)code.data, code.size);
  return chute_for(string.data, service_number(service), hhmm);
}

static Bytes old_routine_chutes(Bytes packed, uint8_t width, Service service, uint16_t hhmm) {
  size_t count = packed.size / width;
  uint8_t *chutes = stet_allocate(count);
  char code[UINT8_MAX + 1] = {0};
  for (size_t i = 0; i < count; i++) {
    memcpy(code, packed.data + i * width, width);
    chutes[i] = chute_for(code, service_number(service), hhmm);
  }
  return (Bytes){chutes, count};
}

static U16List old_routine_closing_times(void) {
  U16List closing_times = {0};
  for (int chute = CHUTE_EAST; chute <= CHUTE_LATE; chute++) {
    stet_push(&closing_times, chute_closes_at[chute]);
  }
  return closing_times;
}
