--- input
{
  "seconds": 10, "points": ["a", "b", "c"],
  "tablets": [
    {"name": "x", "count": 2, "demand_kbps": 500, "signals_dbm": {"a": -55, "b": -80, "c": -82}},
    {"name": "y", "count": 2, "demand_kbps": 500, "signals_dbm": {"b": -55, "c": -80, "a": -82}},
    {"name": "z", "count": 2, "demand_kbps": 500, "signals_dbm": {"c": -55, "a": -80, "b": -82}}
  ],
  "events": [
    {"type": "reboot", "at_ms": 5000, "point": "a", "for_ms": 2000},
    {"type": "reboot", "at_ms": 5000, "point": "b", "for_ms": 2000},
    {"type": "reboot", "at_ms": 5000, "point": "c", "for_ms": 2000}
  ]
}

--- output
6 tablets and 3 points for 10 s, with seed 1.
Packets delivered: 2244 of 2250 (99.7%).
Handovers: 6 lost point, reconnected.

TABLETS
Tablet  Point  dBm  kbit/s  Packets  Served  Mean delay  Worst delay  Copies dropped
x-1     a      -55     500  374/375   99.7%      319 ms      2348 ms               0
x-2     a      -55     500  374/375   99.7%      319 ms      2348 ms               0
y-1     b      -55     500  374/375   99.7%      319 ms      2348 ms               0
y-2     b      -55     500  374/375   99.7%      319 ms      2348 ms               0
z-1     c      -55     500  374/375   99.7%      319 ms      2348 ms               0
z-2     c      -55     500  374/375   99.7%      319 ms      2348 ms               0

HANDOVERS
   Time  Tablet  From  Invited to  dBm  Busier load  Outcome                  Joined     Took  Forwarded
5.480 s  x-1     a     -             -            -  lost point, reconnected  a       1772 ms          0
5.480 s  x-2     a     -             -            -  lost point, reconnected  a       1772 ms          0
5.480 s  y-1     b     -             -            -  lost point, reconnected  b       1772 ms          0
5.480 s  y-2     b     -             -            -  lost point, reconnected  b       1772 ms          0
5.480 s  z-1     c     -             -            -  lost point, reconnected  c       1772 ms          0
5.480 s  z-2     c     -             -            -  lost point, reconnected  c       1772 ms          0

LEARNED
None.

POINTS
Point  Tablets  Peak load  Final load  Airtime used  Reboots
a            2         2%          2%          2.1%        1
b            2         2%          2%          2.1%        1
c            2         2%          2%          2.1%        1

LOAD OVER TIME
Point  1.0 s  2.0 s  3.0 s  4.0 s  5.0 s  6.0 s  7.0 s  8.0 s  9.0 s  10.0 s
a         0%     2%     2%     2%     2%     0%     0%     2%     2%      2%
b         0%     2%     2%     2%     2%     0%     0%     2%     2%      2%
c         0%     2%     2%     2%     2%     0%     0%     2%     2%      2%
