--- input
{
  "seconds": 5, "points": ["a", "b", "c"],
  "channels": [
    {"name": "1", "points": ["b", "a"]}
  ],
  "tablets": [
    {"name": "x", "demand_kbps": 7500, "signals_dbm": {"a": -55, "c": -60}},
    {"name": "y", "demand_kbps": 7500, "signals_dbm": {"b": -55, "c": -60}},
    {"name": "stays", "demand_kbps": 24000, "signals_dbm": {"b": -55}},
    {"name": "there", "demand_kbps": 18000, "signals_dbm": {"c": -55}}
  ]
}

--- output
4 tablets and 3 points for 5 s, with seed 1.
Packets delivered: 18980 of 19000 (99.8%).
Handovers: 1 moved.

TABLETS
Tablet  Point  dBm  kbit/s    Packets  Served  Mean delay  Worst delay  Copies dropped
x       c      -60    7500  2497/2500   99.8%        3 ms         8 ms               0
y       b      -55    7500  2497/2500   99.8%        3 ms         3 ms               0
stays   b      -55   24000  7992/8000   99.9%        3 ms         4 ms               0
there   c      -55   18000  5994/6000   99.9%        3 ms         4 ms               0

HANDOVERS
   Time  Tablet  From  Invited to  dBm  Busier load  Outcome  Joined  Took  Forwarded
1.104 s  x       a     c           -60   93% -> 75%  moved    c       2 ms          3

LEARNED
None.

POINTS
Point  Tablets  Peak load  Final load  Airtime used  Reboots
a            0        18%          0%          0.3%        0
b            2        75%         75%         59.8%        0
c            2        61%         61%         48.0%        0

CHANNELS
Channel  Points  Tablets  Peak load  Final load  Airtime used
1             2        2        93%         75%         60.1%

LOAD OVER TIME
Point  0.5 s  1.0 s  1.5 s  2.0 s  2.5 s  3.0 s  3.5 s  4.0 s  4.5 s  5.0 s
a         0%     0%     0%     0%     0%     0%     0%     0%     0%     0%
b         0%     0%    75%    75%    75%    75%    75%    75%    75%    75%
c         0%     0%    61%    61%    61%    61%    61%    61%    61%    61%
