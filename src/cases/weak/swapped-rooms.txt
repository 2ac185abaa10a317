--- input
{
  "seconds": 5, "points": ["a", "b"],
  "tablets": [
    {"name": "x", "demand_kbps": 6000, "signals_dbm": {"a": -55, "b": -81}, "count": 2},
    {"name": "y", "demand_kbps": 6000, "signals_dbm": {"a": -81, "b": -55}, "count": 2}
  ],
  "events": [
    {"type": "walk", "at_ms": 2050, "tablet": "x", "signals_dbm": {"a": -81, "b": -55}},
    {"type": "walk", "at_ms": 2050, "tablet": "y", "signals_dbm": {"a": -55, "b": -81}}
  ]
}

--- output
4 tablets and 2 points for 5 s, with seed 1.
Packets delivered: 5192 of 8000 (64.9%).
Handovers: none.

TABLETS
Tablet  Point  dBm  kbit/s    Packets  Served  Mean delay  Worst delay  Copies dropped
x-1     a      -81    6000  1298/2000   64.9%      400 ms      1402 ms               0
x-2     a      -81    6000  1298/2000   64.9%      401 ms      1402 ms               0
y-1     b      -81    6000  1298/2000   64.9%      400 ms      1402 ms               0
y-2     b      -81    6000  1298/2000   64.9%      401 ms      1402 ms               0

HANDOVERS
None.

LEARNED
None.

POINTS
Point  Tablets  Peak load  Final load  Airtime used  Reboots
a            2       195%        195%         63.8%        0
b            2       195%        195%         63.8%        0

LOAD OVER TIME
Point  0.5 s  1.0 s  1.5 s  2.0 s  2.5 s  3.0 s  3.5 s  4.0 s  4.5 s  5.0 s
a         0%     0%    29%    29%   195%   195%   195%   195%   195%   195%
b         0%     0%    29%    29%   195%   195%   195%   195%   195%   195%
