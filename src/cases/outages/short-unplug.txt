--- input
{
  "seconds": 40, "points": ["a", "b"],
  "tablets": [
    {"name": "x", "demand_kbps": 1200, "signals_dbm": {"a": -55, "b": -60}, "closes_at_ms": 39000},
    {"name": "old", "demand_kbps": 1200, "signals_dbm": {"a": -55, "b": -60}, "when_invited": "refuses", "closes_at_ms": 39000}
  ],
  "events": [
    {"type": "unplug", "at_ms": 5050, "point": "a", "for_ms": 900}
  ]
}

--- output
2 tablets and 2 points for 40 s, with seed 1.
Packets delivered: 7600 of 7600 (100.0%).
Handovers: none.

TABLETS
Tablet  Point  dBm  kbit/s    Packets  Served  Mean delay  Worst delay  Copies dropped
x       a      -55    1200  3800/3800  100.0%       14 ms       906 ms               0
old     a      -55    1200  3800/3800  100.0%       14 ms       906 ms               0

HANDOVERS
None.

LEARNED
None.

POINTS
Point  Tablets  Peak load  Final load  Airtime used  Reboots
a            2         6%          0%          5.4%        0
b            0         0%          0%          0.0%        0

LOAD OVER TIME
Point  4.0 s  8.0 s  12.0 s  16.0 s  20.0 s  24.0 s  28.0 s  32.0 s  36.0 s  40.0 s
a         6%     6%      6%      6%      6%      6%      6%      6%      6%      0%
b         0%     0%      0%      0%      0%      0%      0%      0%      0%      0%
