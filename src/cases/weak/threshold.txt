--- input
{
  "seconds": 5, "points": ["a", "b"],
  "tablets": [
    {"name": "fine", "demand_kbps": 600, "signals_dbm": {"a": -55}},
    {"name": "weak", "demand_kbps": 600, "signals_dbm": {"a": -55}},
    {"name": "far", "demand_kbps": 600, "signals_dbm": {"a": -55}},
    {"name": "just", "demand_kbps": 600, "signals_dbm": {"a": -55}}
  ],
  "events": [
    {"type": "walk", "at_ms": 1550, "tablet": "fine", "signals_dbm": {"a": -75, "b": -55}},
    {"type": "walk", "at_ms": 1550, "tablet": "weak", "signals_dbm": {"a": -76, "b": -60}},
    {"type": "walk", "at_ms": 1550, "tablet": "far", "signals_dbm": {"a": -80, "b": -76}},
    {"type": "walk", "at_ms": 1550, "tablet": "just", "signals_dbm": {"a": -79, "b": -75}}
  ]
}

--- output
4 tablets and 2 points for 5 s, with seed 1.
Packets delivered: 796 of 800 (99.5%).
Handovers: 2 moved.

TABLETS
Tablet  Point  dBm  kbit/s  Packets  Served  Mean delay  Worst delay  Copies dropped
fine    a      -75     600  199/200   99.5%        3 ms         3 ms               0
weak    b      -60     600  199/200   99.5%        3 ms         4 ms               0
far     a      -80     600  199/200   99.5%        4 ms         7 ms               0
just    b      -75     600  199/200   99.5%        4 ms        11 ms               0

HANDOVERS
   Time  Tablet  From  Invited to  dBm  Busier load  Outcome  Joined  Took  Forwarded
1.704 s  just    a     b           -75   22% -> 17%  moved    b       2 ms          1
1.804 s  weak    a     b           -60   17% -> 13%  moved    b       2 ms          0

LEARNED
None.

POINTS
Point  Tablets  Peak load  Final load  Airtime used  Reboots
a            2        22%         13%          9.9%        0
b            2         5%          5%          3.2%        0

LOAD OVER TIME
Point  0.5 s  1.0 s  1.5 s  2.0 s  2.5 s  3.0 s  3.5 s  4.0 s  4.5 s  5.0 s
a         0%     0%     6%    13%    13%    13%    13%    13%    13%    13%
b         0%     0%     0%     5%     5%     5%     5%     5%     5%     5%
