--- input
{
  "seconds": 40, "points": ["a", "b"],
  "tablets": [
    {"name": "x", "demand_kbps": 1200, "signals_dbm": {"a": -55}, "closes_at_ms": 39000}
  ],
  "events": [
    {"type": "unplug", "at_ms": 5050, "point": "a", "for_ms": 600},
    {"type": "unplug", "at_ms": 5650, "point": "a", "for_ms": 4350}
  ]
}

--- output
1 tablet and 2 points for 40 s, with seed 1.
Packets delivered: 3800 of 3800 (100.0%).
Handovers: 1 lost point, reconnected.

TABLETS
Tablet  Point  dBm  kbit/s    Packets  Served  Mean delay  Worst delay  Copies dropped
x       a      -55    1200  3800/3800  100.0%      384 ms      5306 ms               0

HANDOVERS
   Time  Tablet  From  Invited to  dBm  Busier load  Outcome                  Joined     Took  Forwarded
6.500 s  x       a     -             -            -  lost point, reconnected  a       3752 ms          0

LEARNED
None.

POINTS
Point  Tablets  Peak load  Final load  Airtime used  Reboots
a            1         3%          0%          2.7%        0
b            0         0%          0%          0.0%        0

LOAD OVER TIME
Point  4.0 s  8.0 s  12.0 s  16.0 s  20.0 s  24.0 s  28.0 s  32.0 s  36.0 s  40.0 s
a         3%     0%      3%      3%      3%      3%      3%      3%      3%      0%
b         0%     0%      0%      0%      0%      0%      0%      0%      0%      0%
