# Tonight's table. It says what the older C routine was meant to do, and adds the lettered areas.

#      name     chute  closes
flight EAST     1      01:30
flight SOUTH    2      02:00
flight NORTH    3      02:00
flight WEST     4      00:45
flight ISLANDS  5      23:30
flight LATE     6      03:30

# Digits come before letters, so 00000-2Z999 has 0A000 and 1Z999 in it.
#     codes        services          flights, best first
route 00000-2Z999  express           EAST LATE
route 00000-2Z999  standard,economy  EAST
route 30000-4Z999  express           SOUTH LATE
route 30000-4Z999  standard,economy  SOUTH
route 50000-6Z999  express           NORTH LATE
route 50000-6Z999  standard,economy  NORTH
route 70000-ZZ999  express           WEST LATE
route 70000-ZZ999  standard,economy  WEST

# A route that lies inside another is an exception to it.
route 96700-96999  express           ISLANDS WEST LATE
route 96700-96999  standard          ISLANDS WEST
route 96700-96999  economy           ISLANDS
route Q*           express           NORTH LATE
route Q*           standard,economy  NORTH
