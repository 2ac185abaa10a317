--- input
{
  "seconds": 2, "points": ["a", "b"],
  "tablets": [
    {"name": "gone", "demand_kbps": 12000, "signals_dbm": {"a": -50, "b": -60}},
    {"name": "stays", "demand_kbps": 12000, "signals_dbm": {"a": -50}, "closes_at_ms": 1900}
  ],
  "events": [
    {"type": "walk", "at_ms": 1107, "tablet": "gone", "signals_dbm": {}}
  ]
}

--- output
2 tablets and 2 points for 2 s, with seed 1.
Packets delivered: 1001 of 1900 (52.6%).
Handovers: 1 still searching.

TABLETS
Tablet  Point  dBm  kbit/s   Packets  Served  Mean delay  Worst delay  Copies dropped
gone    -        -   12000  101/1000   10.1%        3 ms       898 ms               0
stays   a      -50   12000   900/900  100.0%        3 ms         3 ms               0

HANDOVERS
   Time  Tablet  From  Invited to  dBm  Busier load  Outcome          Joined  Took  Forwarded
1.104 s  gone    a     b           -60   57% -> 29%  still searching  -          -          6

LEARNED
None.

POINTS
Point  Tablets  Peak load  Final load  Airtime used  Reboots
a            1        57%          0%         14.3%        0
b            0        29%         29%         44.0%        0

LOAD OVER TIME
Point  0.2 s  0.4 s  0.6 s  0.8 s  1.0 s  1.2 s  1.4 s  1.6 s  1.8 s  2.0 s
a         0%     0%     0%     0%     0%    29%    29%    29%    29%     0%
b         0%     0%     0%     0%     0%    29%    29%    29%    29%    29%
