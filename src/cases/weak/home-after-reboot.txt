--- input
{
  "seconds": 6, "points": ["a", "b"],
  "tablets": [
    {"name": "row", "count": 3, "demand_kbps": 600, "signals_dbm": {"a": -55, "b": -79}}
  ],
  "events": [
    {"type": "reboot", "at_ms": 1550, "point": "a", "for_ms": 2000}
  ]
}

--- output
3 tablets and 2 points for 6 s, with seed 1.
Packets delivered: 747 of 750 (99.6%).
Handovers: 3 moved; 3 lost point, reconnected.

TABLETS
Tablet  Point  dBm  kbit/s  Packets  Served  Mean delay  Worst delay  Copies dropped
row-1   a      -55     600  249/250   99.6%       40 ms       559 ms               0
row-2   a      -55     600  249/250   99.6%       41 ms       560 ms               0
row-3   a      -55     600  249/250   99.6%       41 ms       561 ms               0

HANDOVERS
   Time  Tablet  From  Invited to  dBm  Busier load  Outcome                  Joined  Took  Forwarded
2.012 s  row-1   a     -             -            -  lost point, reconnected  b       2 ms          0
2.012 s  row-2   a     -             -            -  lost point, reconnected  b       2 ms          0
2.012 s  row-3   a     -             -            -  lost point, reconnected  b       2 ms          0
3.704 s  row-1   b     a           -55   15% -> 10%  moved                    a       2 ms          0
3.804 s  row-3   b     a           -55    10% -> 5%  moved                    a       2 ms          0
3.904 s  row-2   b     a           -55     5% -> 4%  moved                    a       2 ms          0

LEARNED
None.

POINTS
Point  Tablets  Peak load  Final load  Airtime used  Reboots
a            3         4%          4%          1.9%        1
b            0        15%          0%          5.7%        0

LOAD OVER TIME
Point  0.6 s  1.2 s  1.8 s  2.4 s  3.0 s  3.6 s  4.2 s  4.8 s  5.4 s  6.0 s
a         0%     4%     0%     0%     0%     0%     4%     4%     4%     4%
b         0%     0%     0%    15%    15%    15%     0%     0%     0%     0%
