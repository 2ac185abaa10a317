--- input
{
  "seconds": 10, "points": ["a", "b"],
  "tablets": [
    {"name": "x", "demand_kbps": 10015, "signals_dbm": {"a": -55, "b": -67}, "count": 7},
    {"name": "next", "demand_kbps": 27769, "signals_dbm": {"b": -50}}
  ]
}

--- output
8 tablets and 2 points for 10 s, with seed 1.
Packets delivered: 52378 of 73403 (71.3%).
Handovers: none.

TABLETS
Tablet  Point  dBm  kbit/s      Packets  Served  Mean delay  Worst delay  Copies dropped
x-1     a      -55   10015    4509/7511   60.0%     1799 ms      3596 ms               0
x-2     a      -55   10015    4509/7511   60.0%     1799 ms      3596 ms               0
x-3     a      -55   10015    4509/7511   60.0%     1799 ms      3596 ms               0
x-4     a      -55   10015    4509/7511   60.0%     1799 ms      3596 ms               0
x-5     a      -55   10015    4509/7511   60.0%     1800 ms      3596 ms               0
x-6     a      -55   10015    4508/7511   60.0%     1800 ms      3597 ms               0
x-7     a      -55   10015    4508/7511   60.0%     1800 ms      3597 ms               0
next    b      -50   27769  20817/20826   99.9%        3 ms         3 ms               0

HANDOVERS
None.

LEARNED
None.

POINTS
Point  Tablets  Peak load  Final load  Airtime used  Reboots
a            7       166%        166%         89.9%        0
b            1        66%         66%         59.3%        0

LOAD OVER TIME
Point  1.0 s  2.0 s  3.0 s  4.0 s  5.0 s  6.0 s  7.0 s  8.0 s  9.0 s  10.0 s
a         0%   166%   166%   166%   166%   166%   166%   166%   166%    166%
b         0%    66%    66%    66%    66%    66%    66%    66%    66%     66%
