--- input
{
  "seconds": 5, "points": ["a", "b", "c"],
  "channels": [
    {"name": "6", "points": ["c"]},
    {"name": "1", "points": ["a", "b"]}
  ],
  "tablets": [
    {"name": "x", "demand_kbps": 5000, "signals_dbm": {"a": -55, "b": -60, "c": -70}},
    {"name": "rest", "demand_kbps": 40000, "signals_dbm": {"a": -55, "b": -60}}
  ]
}

--- output
2 tablets and 3 points for 5 s, with seed 1.
Packets delivered: 14984 of 14999 (99.8%).
Handovers: 1 moved.

TABLETS
Tablet  Point  dBm  kbit/s      Packets  Served  Mean delay  Worst delay  Copies dropped
x       c      -70    5000    1665/1666   99.9%        3 ms         7 ms               0
rest    a      -55   40000  13319/13333   99.8%        3 ms        11 ms               0

HANDOVERS
   Time  Tablet  From  Invited to  dBm  Busier load  Outcome  Joined  Took  Forwarded
1.104 s  x       a     c           -70  107% -> 95%  moved    c       2 ms          2

LEARNED
None.

POINTS
Point  Tablets  Peak load  Final load  Airtime used  Reboots
a            1       107%         95%         76.1%        0
b            0         0%          0%          0.0%        0
c            1        17%         17%         13.2%        0

CHANNELS
Channel  Points  Tablets  Peak load  Final load  Airtime used
6             1        1        17%         17%         13.2%
1             2        1       107%         95%         76.1%

LOAD OVER TIME
Point  0.5 s  1.0 s  1.5 s  2.0 s  2.5 s  3.0 s  3.5 s  4.0 s  4.5 s  5.0 s
a         0%     0%    95%    95%    95%    95%    95%    95%    95%    95%
b         0%     0%     0%     0%     0%     0%     0%     0%     0%     0%
c         0%     0%    17%    17%    17%    17%    17%    17%    17%    17%
