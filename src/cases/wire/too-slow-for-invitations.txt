--- input
{
  "seconds": 4, "points": ["a", "b"],
  "network": {"wire_delay_ms": 101},
  "tablets": [
    {"name": "x", "demand_kbps": 12000, "signals_dbm": {"a": -50, "b": -60}, "count": 2, "closes_at_ms": 3500}
  ]
}

--- output
2 tablets and 2 points for 4 s, with seed 1.
Packets delivered: 5000 of 5000 (100.0%).
Handovers: none.

TABLETS
Tablet  Point  dBm  kbit/s    Packets  Served  Mean delay  Worst delay  Copies dropped
x-1     a      -50   12000  2500/2500  100.0%      102 ms       102 ms               0
x-2     a      -50   12000  2500/2500  100.0%      102 ms       102 ms               0

HANDOVERS
None.

LEARNED
None.

POINTS
Point  Tablets  Peak load  Final load  Airtime used  Reboots
a            2        57%          0%         35.6%        0
b            0         0%          0%          0.0%        0

LOAD OVER TIME
Point  0.4 s  0.8 s  1.2 s  1.6 s  2.0 s  2.4 s  2.8 s  3.2 s  3.6 s  4.0 s
a         0%     0%    57%    57%    57%    57%    57%    57%     0%     0%
b         0%     0%     0%     0%     0%     0%     0%     0%     0%     0%
