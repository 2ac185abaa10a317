--- input
{
  "seconds": 15, "points": ["a", "b"],
  "tablets": [
    {"name": "no", "demand_kbps": 600, "signals_dbm": {"a": -55}, "when_invited": "refuses"},
    {"name": "mute", "demand_kbps": 300, "signals_dbm": {"a": -55}, "when_invited": "ignores"}
  ],
  "events": [
    {"type": "walk", "at_ms": 1550, "tablet": "no", "signals_dbm": {"a": -80, "b": -55}},
    {"type": "walk", "at_ms": 1550, "tablet": "mute", "signals_dbm": {"a": -80, "b": -55}}
  ]
}

--- output
2 tablets and 2 points for 15 s, with seed 1.
Packets delivered: 1048 of 1050 (99.8%).
Handovers: 2 refused; 2 no answer.

TABLETS
Tablet  Point  dBm  kbit/s  Packets  Served  Mean delay  Worst delay  Copies dropped
no      a      -80     600  699/700   99.8%        4 ms         6 ms               0
mute    a      -80     300  349/350   99.7%        3 ms         4 ms               0

HANDOVERS
    Time  Tablet  From  Invited to  dBm  Busier load  Outcome    Joined  Took  Forwarded
 1.704 s  no      a     b           -55    15% -> 5%  refused    -          -          -
 1.804 s  mute    a     b           -55   15% -> 10%  no answer  -          -          -
11.809 s  no      a     b           -55    15% -> 5%  refused    -          -          -
12.009 s  mute    a     b           -55   15% -> 10%  no answer  -          -          -

LEARNED
Point  Tablet  Refusals  Left alone until
a      no             2            71.8 s
a      mute           2            72.2 s

POINTS
Point  Tablets  Peak load  Final load  Airtime used  Reboots
a            2        15%         15%         13.1%        0
b            0         0%          0%          0.0%        0

LOAD OVER TIME
Point  1.5 s  3.0 s  4.5 s  6.0 s  7.5 s  9.0 s  10.5 s  12.0 s  13.5 s  15.0 s
a         2%    15%    15%    15%    15%    15%     15%     15%     15%     15%
b         0%     0%     0%     0%     0%     0%      0%      0%      0%      0%
