--- arguments
--no-invitations

--- input
{
  "seconds": 5, "points": ["a", "b"],
  "tablets": [
    {"name": "row", "count": 6, "demand_kbps": 500, "signals_dbm": {"a": -55, "b": -81}}
  ],
  "events": [
    {"type": "walk", "at_ms": 2050, "tablet": "row", "signals_dbm": {"a": -81, "b": -55}}
  ]
}

--- output
6 tablets and 2 points for 5 s, with seed 1.
Packets delivered: 996 of 996 (100.0%).
Handovers: none.

TABLETS
Tablet  Point  dBm  kbit/s  Packets  Served  Mean delay  Worst delay  Copies dropped
row-1   a      -81     500  166/166  100.0%        3 ms         4 ms               0
row-2   a      -81     500  166/166  100.0%        5 ms         6 ms               0
row-3   a      -81     500  166/166  100.0%        6 ms         8 ms               0
row-4   a      -81     500  166/166  100.0%        8 ms        10 ms               0
row-5   a      -81     500  166/166  100.0%        9 ms        12 ms               0
row-6   a      -81     500  166/166  100.0%       11 ms        14 ms               0

HANDOVERS
None.

LEARNED
None.

POINTS
Point  Tablets  Peak load  Final load  Airtime used  Reboots
a            6        49%         49%         29.6%        0
b            0         0%          0%          0.0%        0

LOAD OVER TIME
Point  0.5 s  1.0 s  1.5 s  2.0 s  2.5 s  3.0 s  3.5 s  4.0 s  4.5 s  5.0 s
a         0%     0%     7%     7%    49%    49%    49%    49%    49%    49%
b         0%     0%     0%     0%     0%     0%     0%     0%     0%     0%
