--- arguments
--no-invitations

--- input
{
  "seconds": 15, "points": ["near", "far"],
  "tablets": [
    {"name": "x", "count": 3, "demand_kbps": 500, "signals_dbm": {}, "opens_at_ms": 11000}
  ],
  "events": [
    {"type": "reboot", "at_ms": 1000, "point": "far", "for_ms": 1050},
    {"type": "walk", "at_ms": 10020, "tablet": "x", "signals_dbm": {"near": -50, "far": -81}}
  ]
}

--- output
3 tablets and 2 points for 15 s, with seed 1.
Packets delivered: 498 of 498 (100.0%).
Handovers: none.

TABLETS
Tablet  Point  dBm  kbit/s  Packets  Served  Mean delay  Worst delay  Copies dropped
x-1     near   -50     500  166/166  100.0%        3 ms         3 ms               0
x-2     near   -50     500  166/166  100.0%        3 ms         3 ms               0
x-3     near   -50     500  166/166  100.0%        3 ms         3 ms               0

HANDOVERS
None.

LEARNED
None.

POINTS
Point  Tablets  Peak load  Final load  Airtime used  Reboots
near         3         4%          4%          0.9%        0
far          0         0%          0%          0.0%        1

LOAD OVER TIME
Point  1.5 s  3.0 s  4.5 s  6.0 s  7.5 s  9.0 s  10.5 s  12.0 s  13.5 s  15.0 s
near      0%     0%     0%     0%     0%     0%      0%      4%      4%      4%
far       0%     0%     0%     0%     0%     0%      0%      0%      0%      0%
