--- arguments
day.json --seed 7

--- file day.json
{
  "seconds": 6, "points": ["a", "b", "c"],
  "channels": [
    {"name": "1", "points": ["b", "c"]}
  ],
  "network": {"radio_loss_percent": 10, "wire_loss_percent": 5, "wire_repeat_percent": 10, "wire_jitter_ms": 20},
  "tablets": [
    {"name": "x", "demand_kbps": 6000, "signals_dbm": {"a": -50, "b": -62, "c": -68}, "count": 4, "closes_at_ms": 5000},
    {"name": "old", "demand_kbps": 6000, "signals_dbm": {"a": -68, "b": -69}, "when_invited": "refuses", "closes_at_ms": 5000}
  ],
  "events": [
    {"type": "reboot", "at_ms": 3000, "point": "b", "for_ms": 1000}
  ]
}

--- output
5 tablets and 3 points for 6 s, with seed 7.
Packets delivered: 10000 of 10000 (100.0%).
Handovers: 4 moved; 1 refused; 2 lost point, reconnected.

TABLETS
Tablet  Point  dBm  kbit/s    Packets  Served  Mean delay  Worst delay  Copies dropped
x-1     c      -68    6000  2000/2000  100.0%      186 ms       693 ms             290
x-2     c      -68    6000  2000/2000  100.0%      116 ms       362 ms             222
x-3     a      -50    6000  2000/2000  100.0%      112 ms       374 ms             206
x-4     a      -50    6000  2000/2000  100.0%      162 ms       706 ms             224
old     a      -68    6000  2000/2000  100.0%       93 ms       169 ms             193

HANDOVERS
   Time  Tablet  From  Invited to  dBm  Busier load  Outcome                  Joined   Took  Forwarded
1.177 s  old     a     b           -69   77% -> 57%  refused                  -           -          -
1.215 s  x-1     a     b           -62   77% -> 63%  moved                    b        2 ms         23
1.334 s  x-4     a     b           -62   63% -> 49%  moved                    b        2 ms         20
3.385 s  x-4     b     -             -            -  lost point, reconnected  a        2 ms          0
3.410 s  x-1     b     -             -            -  lost point, reconnected  a        2 ms          0
3.416 s  x-2     a     c           -68   77% -> 63%  moved                    c        2 ms         13
3.518 s  x-1     a     c           -68   63% -> 49%  moved                    c       22 ms        252

LEARNED
Point  Tablet  Refusals  Left alone until
a      old            1            11.2 s

POINTS
Point  Tablets  Peak load  Final load  Airtime used  Reboots
a            3        77%          0%         43.0%        0
b            0        29%          0%         10.2%        1
c            2        41%          0%         15.3%        0

CHANNELS
Channel  Points  Tablets  Peak load  Final load  Airtime used
1             2        2        41%          0%         25.5%

LOAD OVER TIME
Point  0.6 s  1.2 s  1.8 s  2.4 s  3.0 s  3.6 s  4.2 s  4.8 s  5.4 s  6.0 s
a         0%    77%    49%    49%    49%    49%    49%    49%     0%     0%
b         0%     0%    29%    29%    29%     0%     0%     0%     0%     0%
c         0%     0%     0%     0%     0%    41%    41%    41%     0%     0%
