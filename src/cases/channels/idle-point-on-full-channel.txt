--- input
{
  "seconds": 5, "points": ["a", "b", "c"],
  "channels": [
    {"name": "6", "points": ["b", "c"]}
  ],
  "tablets": [
    {"name": "x", "count": 5, "demand_kbps": 12000, "signals_dbm": {"a": -55, "b": -60}},
    {"name": "next", "demand_kbps": 32000, "signals_dbm": {"c": -55}}
  ]
}

--- output
6 tablets and 3 points for 5 s, with seed 1.
Packets delivered: 24677 of 30666 (80.4%).
Handovers: none.

TABLETS
Tablet  Point  dBm  kbit/s      Packets  Served  Mean delay  Worst delay  Copies dropped
x-1     a      -55   12000    2805/4000   70.1%      598 ms      1194 ms               0
x-2     a      -55   12000    2804/4000   70.1%      598 ms      1195 ms               0
x-3     a      -55   12000    2804/4000   70.1%      599 ms      1195 ms               0
x-4     a      -55   12000    2804/4000   70.1%      599 ms      1195 ms               0
x-5     a      -55   12000    2804/4000   70.1%      599 ms      1195 ms               0
next    c      -55   32000  10656/10666   99.9%        3 ms         3 ms               0

HANDOVERS
None.

LEARNED
None.

POINTS
Point  Tablets  Peak load  Final load  Airtime used  Reboots
a            5       143%        143%         79.9%        0
b            0         0%          0%          0.0%        0
c            1        76%         76%         60.7%        0

CHANNELS
Channel  Points  Tablets  Peak load  Final load  Airtime used
6             2        1        76%         76%         60.7%

LOAD OVER TIME
Point  0.5 s  1.0 s  1.5 s  2.0 s  2.5 s  3.0 s  3.5 s  4.0 s  4.5 s  5.0 s
a         0%     0%   143%   143%   143%   143%   143%   143%   143%   143%
b         0%     0%     0%     0%     0%     0%     0%     0%     0%     0%
c         0%     0%    76%    76%    76%    76%    76%    76%    76%    76%
