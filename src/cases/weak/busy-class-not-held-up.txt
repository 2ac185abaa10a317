--- input
{
  "seconds": 5, "points": ["a", "b", "c"],
  "tablets": [
    {"name": "w", "count": 3, "demand_kbps": 30, "signals_dbm": {"a": -55}, "when_invited": "ignores"},
    {"name": "y", "count": 4, "demand_kbps": 12000, "signals_dbm": {"b": -55, "c": -60}, "opens_at_ms": 2150}
  ],
  "events": [
    {"type": "walk", "at_ms": 2050, "tablet": "w", "signals_dbm": {"a": -77, "c": -60}}
  ]
}

--- output
7 tablets and 3 points for 5 s, with seed 1.
Packets delivered: 11411 of 11430 (99.8%).
Handovers: 2 moved; 1 no answer.

TABLETS
Tablet  Point  dBm  kbit/s    Packets  Served  Mean delay  Worst delay  Copies dropped
w-1     a      -77      30       9/10   90.0%        3 ms         3 ms               0
w-2     a      -77      30       9/10   90.0%        3 ms         4 ms               0
w-3     a      -77      30       9/10   90.0%        4 ms         5 ms               0
y-1     c      -60   12000  2846/2850   99.8%        3 ms        15 ms               0
y-2     b      -55   12000  2846/2850   99.8%        3 ms        10 ms               0
y-3     b      -55   12000  2846/2850   99.8%        3 ms        10 ms               0
y-4     c      -60   12000  2846/2850   99.8%        3 ms        10 ms               0

HANDOVERS
   Time  Tablet  From  Invited to  dBm  Busier load  Outcome    Joined  Took  Forwarded
2.204 s  w-1     a     c           -60     1% -> 0%  no answer  -          -          -
2.204 s  y-1     b     c           -60  114% -> 86%  moved      c       2 ms         12
2.304 s  y-4     b     c           -60   86% -> 57%  moved      c       2 ms          6

LEARNED
Point  Tablet  Refusals  Left alone until
a      w-1            1            12.4 s

POINTS
Point  Tablets  Peak load  Final load  Airtime used  Reboots
a            3         1%          1%          0.3%        0
b            2       114%         57%         33.6%        0
c            2        57%         57%         31.3%        0

LOAD OVER TIME
Point  0.5 s  1.0 s  1.5 s  2.0 s  2.5 s  3.0 s  3.5 s  4.0 s  4.5 s  5.0 s
a         0%     0%     0%     0%     1%     1%     1%     1%     1%     1%
b         0%     0%     0%     0%    57%    57%    57%    57%    57%    57%
c         0%     0%     0%     0%    57%    57%    57%    57%    57%    57%
