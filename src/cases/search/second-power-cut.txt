--- input
{
  "seconds": 10, "points": ["a", "b"],
  "tablets": [
    {"name": "x", "demand_kbps": 500, "signals_dbm": {"a": -55, "b": -80}, "closes_at_ms": 9500},
    {"name": "y", "demand_kbps": 500, "signals_dbm": {"a": -80, "b": -55}, "closes_at_ms": 9500}
  ],
  "events": [
    {"type": "reboot", "at_ms": 5000, "point": "a", "for_ms": 2000},
    {"type": "reboot", "at_ms": 5000, "point": "b", "for_ms": 2000},
    {"type": "reboot", "at_ms": 7240, "point": "a", "for_ms": 300},
    {"type": "reboot", "at_ms": 7240, "point": "b", "for_ms": 300}
  ]
}

--- output
2 tablets and 2 points for 10 s, with seed 1.
Packets delivered: 708 of 708 (100.0%).
Handovers: 2 lost point, reconnected.

TABLETS
Tablet  Point  dBm  kbit/s  Packets  Served  Mean delay  Worst delay  Copies dropped
x       b      -80     500  354/354  100.0%      455 ms      2649 ms               0
y       a      -80     500  354/354  100.0%      455 ms      2649 ms               0

HANDOVERS
   Time  Tablet  From  Invited to  dBm  Busier load  Outcome                  Joined     Took  Forwarded
5.480 s  x       a     -             -            -  lost point, reconnected  b       2072 ms          0
5.480 s  y       b     -             -            -  lost point, reconnected  a       2072 ms          0

LEARNED
None.

POINTS
Point  Tablets  Peak load  Final load  Airtime used  Reboots
a            1         8%          0%          4.1%        2
b            1         8%          0%          4.1%        2

LOAD OVER TIME
Point  1.0 s  2.0 s  3.0 s  4.0 s  5.0 s  6.0 s  7.0 s  8.0 s  9.0 s  10.0 s
a         0%     1%     1%     1%     1%     0%     0%     8%     8%      0%
b         0%     1%     1%     1%     1%     0%     0%     8%     8%      0%
