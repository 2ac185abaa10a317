--- input
{
  "seconds": 10, "points": ["a", "b"],
  "tablets": [
    {"name": "x", "demand_kbps": 12000, "signals_dbm": {"a": -55, "b": -74}, "count": 7},
    {"name": "next", "demand_kbps": 12000, "signals_dbm": {"b": -50}, "count": 3}
  ]
}

--- output
10 tablets and 2 points for 10 s, with seed 1.
Packets delivered: 58552 of 90000 (65.0%).
Handovers: none.

TABLETS
Tablet  Point  dBm  kbit/s    Packets  Served  Mean delay  Worst delay  Copies dropped
x-1     a      -55   12000  4510/9000   50.1%     2246 ms      4489 ms               0
x-2     a      -55   12000  4509/9000   50.1%     2245 ms      4490 ms               0
x-3     a      -55   12000  4509/9000   50.1%     2246 ms      4490 ms               0
x-4     a      -55   12000  4509/9000   50.1%     2246 ms      4490 ms               0
x-5     a      -55   12000  4509/9000   50.1%     2246 ms      4490 ms               0
x-6     a      -55   12000  4509/9000   50.1%     2246 ms      4490 ms               0
x-7     a      -55   12000  4509/9000   50.1%     2247 ms      4490 ms               0
next-1  b      -50   12000  8996/9000   99.9%        3 ms         3 ms               0
next-2  b      -50   12000  8996/9000   99.9%        3 ms         3 ms               0
next-3  b      -50   12000  8996/9000   99.9%        3 ms         3 ms               0

HANDOVERS
None.

LEARNED
None.

POINTS
Point  Tablets  Peak load  Final load  Airtime used  Reboots
a            7       200%        200%         89.9%        0
b            3        86%         86%         76.9%        0

LOAD OVER TIME
Point  1.0 s  2.0 s  3.0 s  4.0 s  5.0 s  6.0 s  7.0 s  8.0 s  9.0 s  10.0 s
a         0%   200%   200%   200%   200%   200%   200%   200%   200%    200%
b         0%    86%    86%    86%    86%    86%    86%    86%    86%     86%
