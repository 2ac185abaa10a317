--- input
{
  "seconds": 5, "points": ["a", "b"],
  "channels": [
    {"name": "1", "points": ["a", "b"]}
  ],
  "tablets": [
    {"name": "big", "count": 2, "demand_kbps": 22000, "signals_dbm": {"a": -55}},
    {"name": "walker", "demand_kbps": 600, "signals_dbm": {"a": -55, "b": -80}, "opens_at_ms": 1010},
    {"name": "level", "demand_kbps": 600, "signals_dbm": {"a": -55, "b": -80}, "opens_at_ms": 1015}
  ],
  "events": [
    {"type": "walk", "at_ms": 500, "tablet": "walker", "signals_dbm": {"a": -80, "b": -55}},
    {"type": "walk", "at_ms": 500, "tablet": "level", "signals_dbm": {"a": -64, "b": -40}}
  ]
}

--- output
4 tablets and 2 points for 5 s, with seed 1.
Packets delivered: 13996 of 15064 (92.9%).
Handovers: 1 moved.

TABLETS
Tablet  Point  dBm  kbit/s    Packets  Served  Mean delay  Worst delay  Copies dropped
big-1   a      -55   22000  6799/7333   92.7%      149 ms       291 ms               0
big-2   a      -55   22000  6799/7333   92.7%      149 ms       291 ms               0
walker  b      -55     600    199/199  100.0%        3 ms         4 ms               0
level   a      -64     600    199/199  100.0%        3 ms         3 ms               0

HANDOVERS
   Time  Tablet  From  Invited to  dBm   Busier load  Outcome  Joined  Took  Forwarded
1.104 s  walker  a     b           -55  116% -> 107%  moved    b       2 ms          0

LEARNED
None.

POINTS
Point  Tablets  Peak load  Final load  Airtime used  Reboots
a            3       116%        106%         78.8%        0
b            1         1%          1%          1.1%        0

CHANNELS
Channel  Points  Tablets  Peak load  Final load  Airtime used
1             2        4       116%        107%         79.9%

LOAD OVER TIME
Point  0.5 s  1.0 s  1.5 s  2.0 s  2.5 s  3.0 s  3.5 s  4.0 s  4.5 s  5.0 s
a         0%     0%   106%   106%   106%   106%   106%   106%   106%   106%
b         0%     0%     1%     1%     1%     1%     1%     1%     1%     1%
