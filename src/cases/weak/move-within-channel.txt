--- input
{
  "seconds": 5, "points": ["a", "b", "c"],
  "channels": [
    {"name": "6", "points": ["a", "b", "c"]}
  ],
  "tablets": [
    {"name": "x", "demand_kbps": 1200, "signals_dbm": {"a": -55}}
  ],
  "events": [
    {"type": "walk", "at_ms": 1550, "tablet": "x", "signals_dbm": {"a": -80, "b": -72, "c": -60}}
  ]
}

--- output
1 tablet and 3 points for 5 s, with seed 1.
Packets delivered: 399 of 400 (99.7%).
Handovers: 1 moved.

TABLETS
Tablet  Point  dBm  kbit/s  Packets  Served  Mean delay  Worst delay  Copies dropped
x       c      -60    1200  399/400   99.7%        3 ms         4 ms               0

HANDOVERS
   Time  Tablet  From  Invited to  dBm  Busier load  Outcome  Joined  Took  Forwarded
1.704 s  x       a     c           -60    19% -> 3%  moved    c       2 ms          0

LEARNED
None.

POINTS
Point  Tablets  Peak load  Final load  Airtime used  Reboots
a            0        19%          0%          0.6%        0
b            0         0%          0%          0.0%        0
c            1         3%          3%          1.8%        0

CHANNELS
Channel  Points  Tablets  Peak load  Final load  Airtime used
6             3        1        19%          3%          2.5%

LOAD OVER TIME
Point  0.5 s  1.0 s  1.5 s  2.0 s  2.5 s  3.0 s  3.5 s  4.0 s  4.5 s  5.0 s
a         0%     0%     3%     0%     0%     0%     0%     0%     0%     0%
b         0%     0%     0%     0%     0%     0%     0%     0%     0%     0%
c         0%     0%     0%     3%     3%     3%     3%     3%     3%     3%
