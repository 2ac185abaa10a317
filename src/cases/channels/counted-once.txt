--- input
{
  "seconds": 5, "points": ["a", "b"],
  "channels": [
    {"name": "1", "points": ["a", "b"]}
  ],
  "tablets": [
    {"name": "x", "demand_kbps": 1200, "signals_dbm": {"a": -55, "b": -70}, "when_invited": "refuses"},
    {"name": "y", "demand_kbps": 2400, "signals_dbm": {"b": -55}}
  ],
  "events": [
    {"type": "unplug", "at_ms": 2000, "point": "a", "for_ms": 10000}
  ]
}

--- output
2 tablets and 2 points for 5 s, with seed 1.
Packets delivered: 1198 of 1200 (99.8%).
Handovers: 1 lost point, reconnected.

TABLETS
Tablet  Point  dBm  kbit/s  Packets  Served  Mean delay  Worst delay  Copies dropped
x       b      -70    1200  399/400   99.7%      316 ms      1546 ms               0
y       b      -55    2400  799/800   99.8%        3 ms         3 ms               0

HANDOVERS
   Time  Tablet  From  Invited to  dBm  Busier load  Outcome                  Joined  Took  Forwarded
3.440 s  x       a     -             -            -  lost point, reconnected  b       2 ms          0

LEARNED
None.

POINTS
Point  Tablets  Peak load  Final load  Airtime used  Reboots
a            0         3%          0%          0.5%        0
b            2        10%         10%          7.0%        0

CHANNELS
Channel  Points  Tablets  Peak load  Final load  Airtime used
1             2        2        10%         10%          7.5%

LOAD OVER TIME
Point  0.5 s  1.0 s  1.5 s  2.0 s  2.5 s  3.0 s  3.5 s  4.0 s  4.5 s  5.0 s
a         0%     0%     3%     3%     3%     3%     3%     0%     0%     0%
b         0%     0%     6%     6%     6%     6%    10%    10%    10%    10%
