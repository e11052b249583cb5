flight NONE 7 12:00
flight EAST 1 01:30
flight SOUTH 2 02:00
flight NORTH 3 02:00
flight WEST 4 00:45
flight ISLANDS 5 23:30
flight LATE 6 03:30
route 00000 all NONE
route 00001-00029 express EAST LATE
route 00001-00029 standard,economy EAST
route 00030-00049 express SOUTH LATE
route 00030-00049 standard,economy SOUTH
route 00050-00069 express NORTH LATE
route 00050-00069 standard,economy NORTH
route 00070-00099 express WEST LATE
route 00070-00099 standard,economy WEST
route 00100-00299 express EAST LATE
route 00100-00299 standard,economy EAST
route 00300-00499 express SOUTH LATE
route 00300-00499 standard,economy SOUTH
route 00500-00699 express NORTH LATE
route 00500-00699 standard,economy NORTH
route 00700-00999 express WEST LATE
route 00700-00999 standard,economy WEST
route 01000-02999 express EAST LATE
route 01000-02999 standard,economy EAST
route 03000-04999 express SOUTH LATE
route 03000-04999 standard,economy SOUTH
route 05000-06999 express NORTH LATE
route 05000-06999 standard,economy NORTH
route 07000-09999 express WEST LATE
route 07000-09999 standard,economy WEST
route 0A000-0Z999 all NONE
route 10000-2Z999 express EAST LATE
route 10000-2Z999 standard,economy EAST
route 30000-39999 express SOUTH LATE
route 30000-39999 standard,economy SOUTH
route 3A000-3Z999 express EAST LATE
route 3A000-3Z999 standard,economy EAST
route 40000-49999 express SOUTH LATE
route 40000-49999 standard,economy SOUTH
route 4A000-4Z999 express EAST LATE
route 4A000-4Z999 standard,economy EAST
route 50000-59999 express NORTH LATE
route 50000-59999 standard,economy NORTH
route 5A000-5Z999 express EAST LATE
route 5A000-5Z999 standard,economy EAST
route 60000-69999 express NORTH LATE
route 60000-69999 standard,economy NORTH
route 6A000-6Z999 express EAST LATE
route 6A000-6Z999 standard,economy EAST
route 70000-79999 express WEST LATE
route 70000-79999 standard,economy WEST
route 7A000-7Z999 express EAST LATE
route 7A000-7Z999 standard,economy EAST
route 80000-89999 express WEST LATE
route 80000-89999 standard,economy WEST
route 8A000-8Z999 express EAST LATE
route 8A000-8Z999 standard,economy EAST
route 90000-96699 express WEST LATE
route 90000-96699 standard,economy WEST
route 96700-96999 express ISLANDS WEST LATE
route 96700-96999 standard ISLANDS WEST
route 96700-96999 economy ISLANDS
route 97000-99999 express WEST LATE
route 97000-99999 standard,economy WEST
route 9A000-9Z999 express EAST LATE
route 9A000-9Z999 standard,economy EAST
route A0000-ZZ999 all NONE
