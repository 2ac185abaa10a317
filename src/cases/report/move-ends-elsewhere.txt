--- input
{
  "seconds": 3, "points": ["a", "b", "c"],
  "tablets": [
    {"name": "x", "demand_kbps": 12000, "signals_dbm": {"a": -50, "b": -60, "c": -70}, "closes_at_ms": 2500},
    {"name": "y", "demand_kbps": 12000, "signals_dbm": {"a": -50}, "closes_at_ms": 2500}
  ],
  "events": [
    {"type": "reboot", "at_ms": 1105, "point": "a", "for_ms": 5000},
    {"type": "reboot", "at_ms": 1105, "point": "b", "for_ms": 5000}
  ]
}

--- output
2 tablets and 3 points for 3 s, with seed 1.
Packets delivered: 1602 of 3000 (53.4%).
Handovers: 1 failed, went elsewhere; 1 still searching.

TABLETS
Tablet  Point  dBm  kbit/s    Packets  Served  Mean delay  Worst delay  Copies dropped
x       c      -70   12000  1500/1500  100.0%      144 ms       509 ms               0
y       -        -   12000   102/1500    6.8%        3 ms      1897 ms               0

HANDOVERS
   Time  Tablet  From  Invited to  dBm  Busier load  Outcome                 Joined    Took  Forwarded
1.104 s  x       a     b           -60   57% -> 29%  failed, went elsewhere  c       402 ms          0
1.604 s  y       a     -             -            -  still searching         -            -          -

LEARNED
None.

POINTS
Point  Tablets  Peak load  Final load  Airtime used  Reboots
a            0        57%          0%          1.9%        1
b            0         0%          0%          0.0%        1
c            1        41%          0%         19.0%        0

LOAD OVER TIME
Point  0.3 s  0.6 s  0.9 s  1.2 s  1.5 s  1.8 s  2.1 s  2.4 s  2.7 s  3.0 s
a         0%     0%     0%     0%     0%     0%     0%     0%     0%     0%
b         0%     0%     0%     0%     0%     0%     0%     0%     0%     0%
c         0%     0%     0%     0%     0%    41%    41%    41%     0%     0%
