--- input
{
  "seconds": 3, "points": ["a", "b", "c"],
  "tablets": [
    {"name": "mute", "demand_kbps": 2400, "signals_dbm": {"a": -50}, "when_invited": "ignores", "closes_at_ms": 2500},
    {"name": "x", "demand_kbps": 6000, "signals_dbm": {"b": -50, "c": -75}, "opens_at_ms": 1250, "closes_at_ms": 2500},
    {"name": "y", "demand_kbps": 20000, "signals_dbm": {"b": -50}, "opens_at_ms": 1250, "closes_at_ms": 2500}
  ],
  "events": [
    {"type": "walk", "at_ms": 1050, "tablet": "mute", "signals_dbm": {"a": -76, "c": -50}}
  ]
}

--- output
3 tablets and 3 points for 3 s, with seed 1.
Packets delivered: 3008 of 3008 (100.0%).
Handovers: 1 moved; 1 no answer.

TABLETS
Tablet  Point  dBm  kbit/s    Packets  Served  Mean delay  Worst delay  Copies dropped
mute    a      -76    2400    300/300  100.0%        3 ms         3 ms               0
x       c      -75    6000    625/625  100.0%        3 ms         9 ms               0
y       b      -50   20000  2083/2083  100.0%        3 ms         3 ms               0

HANDOVERS
   Time  Tablet  From  Invited to  dBm  Busier load  Outcome    Joined  Took  Forwarded
1.204 s  mute    a     c           -50    14% -> 6%  no answer  -          -          -
1.304 s  x       b     c           -75   62% -> 48%  moved      c       2 ms          3

LEARNED
Point  Tablet  Refusals  Left alone until
a      mute           1            11.4 s

POINTS
Point  Tablets  Peak load  Final load  Airtime used  Reboots
a            1        14%          0%          6.8%        0
b            1        62%          0%         20.0%        0
c            1        36%          0%         14.3%        0

LOAD OVER TIME
Point  0.3 s  0.6 s  0.9 s  1.2 s  1.5 s  1.8 s  2.1 s  2.4 s  2.7 s  3.0 s
a         0%     0%     0%    14%    14%    14%    14%    14%     0%     0%
b         0%     0%     0%     0%    48%    48%    48%    48%     0%     0%
c         0%     0%     0%     0%    36%    36%    36%    36%     0%     0%
