--- input
{
  "seconds": 10, "points": ["a", "b"],
  "tablets": [
    {"name": "x", "demand_kbps": 1200, "signals_dbm": {"a": -55, "b": -60}, "closes_at_ms": 9000}
  ],
  "events": [
    {"type": "unplug", "at_ms": 0, "point": "a", "for_ms": 5000}
  ]
}

--- output
1 tablet and 2 points for 10 s, with seed 1.
Packets delivered: 800 of 800 (100.0%).
Handovers: none.

TABLETS
Tablet  Point  dBm  kbit/s  Packets  Served  Mean delay  Worst delay  Copies dropped
x       b      -60    1200  800/800  100.0%        3 ms         3 ms               0

HANDOVERS
None.

LEARNED
None.

POINTS
Point  Tablets  Peak load  Final load  Airtime used  Reboots
a            0         0%          0%          0.0%        0
b            1         3%          0%          2.2%        0

LOAD OVER TIME
Point  1.0 s  2.0 s  3.0 s  4.0 s  5.0 s  6.0 s  7.0 s  8.0 s  9.0 s  10.0 s
a         0%     0%     0%     0%     0%     0%     0%     0%     0%      0%
b         0%     3%     3%     3%     3%     3%     3%     3%     3%      0%
