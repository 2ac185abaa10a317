--- input
{
  "seconds": 3, "points": ["a", "b", "c"],
  "tablets": [
    {"name": "t", "demand_kbps": 12000, "signals_dbm": {"a": -50}}
  ],
  "events": [
    {"type": "walk", "at_ms": 1050, "tablet": "t", "signals_dbm": {"a": -81, "b": -60}},
    {"type": "unplug", "at_ms": 1205, "point": "a", "for_ms": 500},
    {"type": "walk", "at_ms": 1550, "tablet": "t", "signals_dbm": {"b": -81, "c": -60}}
  ]
}

--- output
1 tablet and 3 points for 3 s, with seed 1.
Packets delivered: 1996 of 2000 (99.8%).
Handovers: 2 moved.

TABLETS
Tablet  Point  dBm  kbit/s    Packets  Served  Mean delay  Worst delay  Copies dropped
t       c      -60   12000  1996/2000   99.8%       12 ms       159 ms               0

HANDOVERS
   Time  Tablet  From  Invited to  dBm  Busier load  Outcome  Joined  Took  Forwarded
1.204 s  t       a     b           -60  195% -> 29%  moved    b       2 ms         51
1.704 s  t       b     c           -60  195% -> 29%  moved    c       2 ms         50

LEARNED
None.

POINTS
Point  Tablets  Peak load  Final load  Airtime used  Reboots
a            0       195%          0%         21.0%        0
b            0       195%          0%          7.4%        0
c            1        29%         29%         12.7%        0

LOAD OVER TIME
Point  0.3 s  0.6 s  0.9 s  1.2 s  1.5 s  1.8 s  2.1 s  2.4 s  2.7 s  3.0 s
a         0%     0%     0%   195%   195%     0%     0%     0%     0%     0%
b         0%     0%     0%     0%    29%     0%     0%     0%     0%     0%
c         0%     0%     0%     0%     0%    29%    29%    29%    29%    29%
