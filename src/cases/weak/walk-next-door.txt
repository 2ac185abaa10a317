--- input
{
  "seconds": 20, "points": ["a", "b"],
  "tablets": [
    {"name": "row", "count": 6, "demand_kbps": 500, "signals_dbm": {"a": -55, "b": -81}}
  ],
  "events": [
    {"type": "walk", "at_ms": 2050, "tablet": "row", "signals_dbm": {"a": -81, "b": -55}}
  ]
}

--- output
6 tablets and 2 points for 20 s, with seed 1.
Packets delivered: 4746 of 4746 (100.0%).
Handovers: 6 moved.

TABLETS
Tablet  Point  dBm  kbit/s  Packets  Served  Mean delay  Worst delay  Copies dropped
row-1   b      -55     500  791/791  100.0%        3 ms         4 ms               0
row-2   b      -55     500  791/791  100.0%        3 ms         7 ms               0
row-3   b      -55     500  791/791  100.0%        4 ms         8 ms               0
row-4   b      -55     500  791/791  100.0%        3 ms        12 ms               0
row-5   b      -55     500  791/791  100.0%        3 ms        14 ms               0
row-6   b      -55     500  791/791  100.0%        3 ms        14 ms               0

HANDOVERS
   Time  Tablet  From  Invited to  dBm  Busier load  Outcome  Joined  Took  Forwarded
2.204 s  row-1   a     b           -55   49% -> 41%  moved    b       2 ms          0
2.304 s  row-6   a     b           -55   41% -> 32%  moved    b       2 ms          0
2.404 s  row-5   a     b           -55   32% -> 24%  moved    b       2 ms          0
2.504 s  row-4   a     b           -55   24% -> 16%  moved    b       2 ms          0
2.604 s  row-3   a     b           -55    16% -> 8%  moved    b       2 ms          0
2.704 s  row-2   a     b           -55     8% -> 7%  moved    b       2 ms          1

LEARNED
None.

POINTS
Point  Tablets  Peak load  Final load  Airtime used  Reboots
a            0        49%          0%          1.2%        0
b            6         7%          7%          6.2%        0

LOAD OVER TIME
Point  2.0 s  4.0 s  6.0 s  8.0 s  10.0 s  12.0 s  14.0 s  16.0 s  18.0 s  20.0 s
a         7%     0%     0%     0%      0%      0%      0%      0%      0%      0%
b         0%     7%     7%     7%      7%      7%      7%      7%      7%      7%
