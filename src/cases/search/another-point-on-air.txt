--- input
{
  "seconds": 10, "points": ["a", "b", "hall"],
  "tablets": [
    {"name": "x", "demand_kbps": 500, "signals_dbm": {"a": -55, "b": -80, "hall": -82}},
    {"name": "y", "demand_kbps": 500, "signals_dbm": {"b": -55, "a": -80, "hall": -82}}
  ],
  "events": [
    {"type": "reboot", "at_ms": 5000, "point": "a", "for_ms": 600},
    {"type": "reboot", "at_ms": 5000, "point": "b", "for_ms": 600}
  ]
}

--- output
2 tablets and 3 points for 10 s, with seed 1.
Packets delivered: 748 of 750 (99.7%).
Handovers: 2 moved; 2 lost point, reconnected.

TABLETS
Tablet  Point  dBm  kbit/s  Packets  Served  Mean delay  Worst delay  Copies dropped
x       a      -55     500  374/375   99.7%       25 ms       579 ms               0
y       b      -55     500  374/375   99.7%       25 ms       581 ms               0

HANDOVERS
   Time  Tablet  From  Invited to  dBm  Busier load  Outcome                  Joined  Took  Forwarded
5.480 s  x       a     -             -            -  lost point, reconnected  hall    2 ms          0
5.480 s  y       b     -             -            -  lost point, reconnected  hall    2 ms          0
5.704 s  x       hall  a           -55    16% -> 8%  moved                    a       2 ms          1
5.804 s  y       hall  b           -55     8% -> 1%  moved                    b       2 ms          0

LEARNED
None.

POINTS
Point  Tablets  Peak load  Final load  Airtime used  Reboots
a            1         1%          1%          0.9%        1
b            1         1%          1%          0.9%        1
hall         0        16%          0%          1.2%        0

LOAD OVER TIME
Point  1.0 s  2.0 s  3.0 s  4.0 s  5.0 s  6.0 s  7.0 s  8.0 s  9.0 s  10.0 s
a         0%     1%     1%     1%     1%     1%     1%     1%     1%      1%
b         0%     1%     1%     1%     1%     1%     1%     1%     1%      1%
hall      0%     0%     0%     0%     0%     0%     0%     0%     0%      0%
