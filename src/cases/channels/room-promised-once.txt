--- input
{
  "seconds": 5, "points": ["a", "b", "c", "d"],
  "channels": [
    {"name": "11", "points": ["c", "d"]}
  ],
  "tablets": [
    {"name": "x", "demand_kbps": 12000, "signals_dbm": {"a": -55, "c": -60}},
    {"name": "left", "demand_kbps": 40000, "signals_dbm": {"a": -55}},
    {"name": "y", "demand_kbps": 12000, "signals_dbm": {"b": -55, "d": -60}},
    {"name": "right", "demand_kbps": 40000, "signals_dbm": {"b": -55}},
    {"name": "there", "demand_kbps": 24000, "signals_dbm": {"d": -55}}
  ]
}

--- output
5 tablets and 4 points for 5 s, with seed 1.
Packets delivered: 39328 of 42666 (92.1%).
Handovers: 1 moved.

TABLETS
Tablet  Point  dBm  kbit/s      Packets  Served  Mean delay  Worst delay  Copies dropped
x       c      -60   12000    3996/4000   99.9%        3 ms         9 ms               0
left    a      -55   40000  13319/13333   99.8%        5 ms        29 ms               0
y       b      -55   12000    3996/4000   99.9%        3 ms         3 ms               0
right   b      -55   40000  10025/13333   75.1%      497 ms       992 ms               0
there   d      -55   24000    7992/8000   99.9%        3 ms         5 ms               0

HANDOVERS
   Time  Tablet  From  Invited to  dBm  Busier load  Outcome  Joined  Took  Forwarded
1.104 s  x       a     c           -60  124% -> 95%  moved    c       2 ms          6

LEARNED
None.

POINTS
Point  Tablets  Peak load  Final load  Airtime used  Reboots
a            1       124%         95%         76.5%        0
b            2       124%        124%         79.9%        0
c            1        29%         29%         22.2%        0
d            1        57%         57%         45.5%        0

CHANNELS
Channel  Points  Tablets  Peak load  Final load  Airtime used
11            2        2        86%         86%         67.7%

LOAD OVER TIME
Point  0.5 s  1.0 s  1.5 s  2.0 s  2.5 s  3.0 s  3.5 s  4.0 s  4.5 s  5.0 s
a         0%     0%    95%    95%    95%    95%    95%    95%    95%    95%
b         0%     0%   124%   124%   124%   124%   124%   124%   124%   124%
c         0%     0%    29%    29%    29%    29%    29%    29%    29%    29%
d         0%     0%    57%    57%    57%    57%    57%    57%    57%    57%
