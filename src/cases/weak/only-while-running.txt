--- input
{
  "seconds": 5, "points": ["a", "b"],
  "tablets": [
    {"name": "late", "demand_kbps": 1200, "signals_dbm": {"a": -55}, "opens_at_ms": 3050},
    {"name": "done", "demand_kbps": 1200, "signals_dbm": {"a": -55}, "closes_at_ms": 1500}
  ],
  "events": [
    {"type": "walk", "at_ms": 2050, "tablet": "late", "signals_dbm": {"a": -80, "b": -55}},
    {"type": "walk", "at_ms": 2050, "tablet": "done", "signals_dbm": {"a": -80, "b": -55}}
  ]
}

--- output
2 tablets and 2 points for 5 s, with seed 1.
Packets delivered: 244 of 245 (99.5%).
Handovers: 1 moved.

TABLETS
Tablet  Point  dBm  kbit/s  Packets  Served  Mean delay  Worst delay  Copies dropped
late    b      -55    1200  194/195   99.4%        3 ms         4 ms               0
done    a      -80    1200    50/50  100.0%        3 ms         3 ms               0

HANDOVERS
   Time  Tablet  From  Invited to  dBm  Busier load  Outcome  Joined  Took  Forwarded
3.104 s  late    a     b           -55    19% -> 3%  moved    b       2 ms          0

LEARNED
None.

POINTS
Point  Tablets  Peak load  Final load  Airtime used  Reboots
a            1        19%          0%          0.4%        0
b            1         3%          3%          1.0%        0

LOAD OVER TIME
Point  0.5 s  1.0 s  1.5 s  2.0 s  2.5 s  3.0 s  3.5 s  4.0 s  4.5 s  5.0 s
a         0%     0%     3%     0%     0%     0%     0%     0%     0%     0%
b         0%     0%     0%     0%     0%     0%     3%     3%     3%     3%
