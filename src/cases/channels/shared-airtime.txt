--- arguments
--no-invitations

--- input
{
  "seconds": 5, "points": ["a", "b", "c"],
  "channels": [
    {"name": "1-east", "points": ["b", "a"]}
  ],
  "tablets": [
    {"name": "near", "count": 2, "demand_kbps": 20000, "signals_dbm": {"a": -55}},
    {"name": "small", "demand_kbps": 1200, "signals_dbm": {"a": -55}},
    {"name": "far", "demand_kbps": 9000, "signals_dbm": {"b": -75}},
    {"name": "apart", "demand_kbps": 9000, "signals_dbm": {"c": -75}}
  ]
}

--- output
5 tablets and 3 points for 5 s, with seed 1.
Packets delivered: 14283 of 19732 (72.3%).
Handovers: none.

TABLETS
Tablet  Point  dBm  kbit/s    Packets  Served  Mean delay  Worst delay  Copies dropped
near-1  a      -55   20000  4540/6666   68.1%      639 ms      1275 ms               0
near-2  a      -55   20000  4540/6666   68.1%      639 ms      1275 ms               0
small   a      -55    1200    399/400   99.7%        3 ms         3 ms               0
far     b      -75    9000  1807/3000   60.2%      795 ms      1589 ms               0
apart   c      -75    9000  2997/3000   99.9%        3 ms         3 ms               0

HANDOVERS
None.

LEARNED
None.

POINTS
Point  Tablets  Peak load  Final load  Airtime used  Reboots
a            3        98%         98%         54.0%        0
b            1        54%         54%         25.8%        0
c            1        54%         54%         42.9%        0

CHANNELS
Channel  Points  Tablets  Peak load  Final load  Airtime used
1-east        2        4       152%        152%         79.9%

LOAD OVER TIME
Point  0.5 s  1.0 s  1.5 s  2.0 s  2.5 s  3.0 s  3.5 s  4.0 s  4.5 s  5.0 s
a         0%     0%    98%    98%    98%    98%    98%    98%    98%    98%
b         0%     0%    54%    54%    54%    54%    54%    54%    54%    54%
c         0%     0%    54%    54%    54%    54%    54%    54%    54%    54%
