--- input
{
  "seconds": 10, "points": ["a", "b", "c"],
  "tablets": [
    {"name": "x", "demand_kbps": 500, "signals_dbm": {"a": -55, "b": -70}},
    {"name": "y", "demand_kbps": 500, "signals_dbm": {"c": -55, "b": -70}}
  ],
  "events": [
    {"type": "reboot", "at_ms": 5000, "point": "a", "for_ms": 2200},
    {"type": "reboot", "at_ms": 5000, "point": "b", "for_ms": 2000},
    {"type": "reboot", "at_ms": 5000, "point": "c", "for_ms": 2300}
  ]
}

--- output
2 tablets and 3 points for 10 s, with seed 1.
Packets delivered: 748 of 750 (99.7%).
Handovers: 2 lost point, reconnected.

TABLETS
Tablet  Point  dBm  kbit/s  Packets  Served  Mean delay  Worst delay  Copies dropped
x       a      -55     500  374/375   99.7%      316 ms      2348 ms               0
y       b      -70     500  374/375   99.7%      317 ms      2348 ms               0

HANDOVERS
   Time  Tablet  From  Invited to  dBm  Busier load  Outcome                  Joined     Took  Forwarded
5.480 s  x       a     -             -            -  lost point, reconnected  a       1772 ms          0
5.480 s  y       c     -             -            -  lost point, reconnected  b       1772 ms          0

LEARNED
None.

POINTS
Point  Tablets  Peak load  Final load  Airtime used  Reboots
a            1         1%          1%          1.0%        1
b            1         2%          2%          0.8%        1
c            0         1%          0%          0.4%        1

LOAD OVER TIME
Point  1.0 s  2.0 s  3.0 s  4.0 s  5.0 s  6.0 s  7.0 s  8.0 s  9.0 s  10.0 s
a         0%     1%     1%     1%     1%     0%     0%     1%     1%      1%
b         0%     0%     0%     0%     0%     0%     0%     2%     2%      2%
c         0%     1%     1%     1%     1%     0%     0%     0%     0%      0%
