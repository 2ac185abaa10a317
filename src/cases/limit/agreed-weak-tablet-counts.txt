--- input
{
  "seconds": 5, "points": ["a", "b", "c"],
  "tablets": [
    {"name": "w", "demand_kbps": 4000, "signals_dbm": {"a": -55}, "when_invited": "ignores"},
    {"name": "y", "demand_kbps": 40000, "signals_dbm": {"b": -55, "c": -60}, "opens_at_ms": 2150},
    {"name": "z", "demand_kbps": 8000, "signals_dbm": {"b": -55}, "opens_at_ms": 2150}
  ],
  "events": [
    {"type": "walk", "at_ms": 2050, "tablet": "w", "signals_dbm": {"a": -77, "c": -60}}
  ]
}

--- output
3 tablets and 3 points for 5 s, with seed 1.
Packets delivered: 11823 of 12733 (92.8%).
Handovers: 1 moved; 1 no answer.

TABLETS
Tablet  Point  dBm  kbit/s    Packets  Served  Mean delay  Worst delay  Copies dropped
w       a      -77    4000  1332/1333   99.9%        3 ms         3 ms               0
y       c      -60   40000  8594/9500   90.4%      198 ms       312 ms               0
z       b      -55    8000  1897/1900   99.8%        3 ms         3 ms               0

HANDOVERS
   Time  Tablet  From  Invited to  dBm  Busier load  Outcome    Joined  Took  Forwarded
2.204 s  w       a     c           -60   24% -> 10%  no answer  -          -          -
4.208 s  y       b     c           -60  114% -> 95%  moved      c       2 ms        204

LEARNED
Point  Tablet  Refusals  Left alone until
a      w              1            12.4 s

POINTS
Point  Tablets  Peak load  Final load  Airtime used  Reboots
a            1        24%         24%         15.8%        0
b            1       114%         19%         44.1%        0
c            1        95%         95%         15.7%        0

LOAD OVER TIME
Point  0.5 s  1.0 s  1.5 s  2.0 s  2.5 s  3.0 s  3.5 s  4.0 s  4.5 s  5.0 s
a         0%     0%    10%    10%    24%    24%    24%    24%    24%    24%
b         0%     0%     0%     0%   114%   114%   114%   114%    19%    19%
c         0%     0%     0%     0%     0%     0%     0%     0%    95%    95%
