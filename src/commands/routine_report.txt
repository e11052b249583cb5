1,152,071 of 1,296,000 codes would go down a different chute, in 22 ranges.

Codes          Count  Services          Arriving     Old routine  New table          Parcels

00000              1  express           12:00-01:29  hand         chute 1 (EAST)           0
                                        01:30-03:29  hand         chute 6 (LATE)           0
                                        03:30-11:59  hand         hold                     0
                      standard,economy  12:00-01:29  hand         chute 1 (EAST)           0
                                        01:30-11:59  hand         hold                     0

00030-00049       20  express           12:00-01:29  chute 2      chute 1 (EAST)           0
                                        01:30-01:59  chute 2      chute 6 (LATE)           0
                      standard,economy  12:00-01:29  chute 2      chute 1 (EAST)           0
                                        01:30-01:59  chute 2      hold                     0

00050-00069       20  express           12:00-01:29  chute 3      chute 1 (EAST)           0
                                        01:30-01:59  chute 3      chute 6 (LATE)           0
                      standard,economy  12:00-01:29  chute 3      chute 1 (EAST)           0
                                        01:30-01:59  chute 3      hold                     0

00070-00099       30  express           12:00-00:44  chute 4      chute 1 (EAST)           0
                                        00:45-01:29  chute 6      chute 1 (EAST)           0
                      standard,economy  12:00-00:44  chute 4      chute 1 (EAST)           0
                                        00:45-01:29  hold         chute 1 (EAST)           0

00300-00499      200  express           12:00-01:29  chute 2      chute 1 (EAST)           0
                                        01:30-01:59  chute 2      chute 6 (LATE)           0
                      standard,economy  12:00-01:29  chute 2      chute 1 (EAST)           0
                                        01:30-01:59  chute 2      hold                     0

00500-00699      200  express           12:00-01:29  chute 3      chute 1 (EAST)           0
                                        01:30-01:59  chute 3      chute 6 (LATE)           0
                      standard,economy  12:00-01:29  chute 3      chute 1 (EAST)           0
                                        01:30-01:59  chute 3      hold                     0

00700-00999      300  express           12:00-00:44  chute 4      chute 1 (EAST)           0
                                        00:45-01:29  chute 6      chute 1 (EAST)           0
                      standard,economy  12:00-00:44  chute 4      chute 1 (EAST)           0
                                        00:45-01:29  hold         chute 1 (EAST)           0

03000-04999    2,000  express           12:00-01:29  chute 2      chute 1 (EAST)           1
                                        01:30-01:59  chute 2      chute 6 (LATE)           0
                      standard,economy  12:00-01:29  chute 2      chute 1 (EAST)           0
                                        01:30-01:59  chute 2      hold                     1

05000-06999    2,000  express           12:00-01:29  chute 3      chute 1 (EAST)           0
                                        01:30-01:59  chute 3      chute 6 (LATE)           0
                      standard,economy  12:00-01:29  chute 3      chute 1 (EAST)           0
                                        01:30-01:59  chute 3      hold                     0

07000-09999    3,000  express           12:00-00:44  chute 4      chute 1 (EAST)           0
                                        00:45-01:29  chute 6      chute 1 (EAST)           0
                      standard,economy  12:00-00:44  chute 4      chute 1 (EAST)           0
                                        00:45-01:29  hold         chute 1 (EAST)           0

0A000-0Z999   26,000  express           12:00-01:29  hand         chute 1 (EAST)           0
                                        01:30-03:29  hand         chute 6 (LATE)           0
                                        03:30-11:59  hand         hold                     0
                      standard,economy  12:00-01:29  hand         chute 1 (EAST)           0
                                        01:30-11:59  hand         hold                     0

3A000-3Z999   26,000  express           12:00-01:29  chute 1      chute 2 (SOUTH)          0
                                        01:30-01:59  chute 6      chute 2 (SOUTH)          0
                      standard,economy  12:00-01:29  chute 1      chute 2 (SOUTH)          0
                                        01:30-01:59  hold         chute 2 (SOUTH)          0

4A000-4Z999   26,000  express           12:00-01:29  chute 1      chute 2 (SOUTH)          0
                                        01:30-01:59  chute 6      chute 2 (SOUTH)          0
                      standard,economy  12:00-01:29  chute 1      chute 2 (SOUTH)          0
                                        01:30-01:59  hold         chute 2 (SOUTH)          0

5A000-5Z999   26,000  express           12:00-01:29  chute 1      chute 3 (NORTH)          0
                                        01:30-01:59  chute 6      chute 3 (NORTH)          0
                      standard,economy  12:00-01:29  chute 1      chute 3 (NORTH)          0
                                        01:30-01:59  hold         chute 3 (NORTH)          0

6A000-6Z999   26,000  express           12:00-01:29  chute 1      chute 3 (NORTH)          0
                                        01:30-01:59  chute 6      chute 3 (NORTH)          0
                      standard,economy  12:00-01:29  chute 1      chute 3 (NORTH)          0
                                        01:30-01:59  hold         chute 3 (NORTH)          0

7A000-7Z999   26,000  express           12:00-00:44  chute 1      chute 4 (WEST)           0
                                        00:45-01:29  chute 1      chute 6 (LATE)           0
                      standard,economy  12:00-00:44  chute 1      chute 4 (WEST)           0
                                        00:45-01:29  chute 1      hold                     0

8A000-8Z999   26,000  express           12:00-00:44  chute 1      chute 4 (WEST)           0
                                        00:45-01:29  chute 1      chute 6 (LATE)           0
                      standard,economy  12:00-00:44  chute 1      chute 4 (WEST)           0
                                        00:45-01:29  chute 1      hold                     0

96700-96999      300  all               12:00-23:29  chute 5      chute 7 (ISLANDS)        1

9A000-9Z999   26,000  express           12:00-00:44  chute 1      chute 4 (WEST)           0
                                        00:45-01:29  chute 1      chute 6 (LATE)           0
                      standard,economy  12:00-00:44  chute 1      chute 4 (WEST)           0
                                        00:45-01:29  chute 1      hold                     0

A0000-PZ999  576,000  express           12:00-00:44  hand         chute 4 (WEST)           0
                                        00:45-03:29  hand         chute 6 (LATE)           0
                                        03:30-11:59  hand         hold                     0
                      standard,economy  12:00-00:44  hand         chute 4 (WEST)           0
                                        00:45-11:59  hand         hold                     0

Q0000-QZ999   36,000  express           12:00-01:59  hand         chute 3 (NORTH)          0
                                        02:00-03:29  hand         chute 6 (LATE)           1
                                        03:30-11:59  hand         hold                     0
                      standard,economy  12:00-01:59  hand         chute 3 (NORTH)          0
                                        02:00-11:59  hand         hold                     0

R0000-ZZ999  324,000  express           12:00-00:44  hand         chute 4 (WEST)           0
                                        00:45-03:29  hand         chute 6 (LATE)           0
                                        03:30-11:59  hand         hold                     0
                      standard,economy  12:00-00:44  hand         chute 4 (WEST)           0
                                        00:45-11:59  hand         hold                     0

Parcels read: 8
Changed, in the ranges: 4
Changed, with a malformed code: 2

Chute              Before  After
chute 1 (EAST)          0      1
chute 2 (SOUTH)         4      1
chute 5                 1      0
chute 6 (LATE)          0      1
chute 7 (ISLANDS)       0      1
hold                    1      1
hand                    2      3
