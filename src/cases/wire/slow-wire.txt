--- input
{
  "seconds": 10, "points": ["a"],
  "network": {"wire_delay_ms": 100},
  "tablets": [
    {"name": "x", "demand_kbps": 36000, "signals_dbm": {"a": -50}, "closes_at_ms": 9000}
  ]
}

--- output
1 tablet and 1 point for 10 s, with seed 1.
Packets delivered: 24000 of 24000 (100.0%).
Handovers: none.

TABLETS
Tablet  Point  dBm  kbit/s      Packets  Served  Mean delay  Worst delay  Copies dropped
x       a      -50   36000  24000/24000  100.0%      101 ms       101 ms               0

HANDOVERS
None.

LEARNED
None.

POINTS
Point  Tablets  Peak load  Final load  Airtime used  Reboots
a            1        86%          0%         68.4%        0

LOAD OVER TIME
Point  1.0 s  2.0 s  3.0 s  4.0 s  5.0 s  6.0 s  7.0 s  8.0 s  9.0 s  10.0 s
a         0%    86%    86%    86%    86%    86%    86%    86%    86%      0%
