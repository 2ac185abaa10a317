--- input
{
  "seconds": 10, "points": ["a", "b"],
  "tablets": [
    {"name": "x", "demand_kbps": 10015, "signals_dbm": {"a": -55, "b": -67}, "count": 7},
    {"name": "next", "demand_kbps": 27768, "signals_dbm": {"b": -50}}
  ]
}

--- output
8 tablets and 2 points for 10 s, with seed 1.
Packets delivered: 59777 of 73403 (81.4%).
Handovers: 1 moved.

TABLETS
Tablet  Point  dBm  kbit/s      Packets  Served  Mean delay  Worst delay  Copies dropped
x-1     b      -67   10015    7507/7511   99.9%        3 ms        49 ms               0
x-2     a      -55   10015    5252/7511   69.9%     1361 ms      2706 ms               0
x-3     a      -55   10015    5252/7511   69.9%     1362 ms      2706 ms               0
x-4     a      -55   10015    5251/7511   69.9%     1362 ms      2707 ms               0
x-5     a      -55   10015    5251/7511   69.9%     1362 ms      2707 ms               0
x-6     a      -55   10015    5251/7511   69.9%     1362 ms      2707 ms               0
x-7     a      -55   10015    5252/7511   69.9%     1361 ms      2706 ms               0
next    b      -50   27768  20761/20826   99.6%       26 ms        28 ms               0

HANDOVERS
   Time  Tablet  From  Invited to  dBm   Busier load  Outcome  Joined  Took  Forwarded
1.104 s  x-1     a     b           -67  166% -> 143%  moved    b       2 ms         39

LEARNED
None.

POINTS
Point  Tablets  Peak load  Final load  Airtime used  Reboots
a            6       166%        143%         89.9%        0
b            2       100%        100%         89.6%        0

LOAD OVER TIME
Point  1.0 s  2.0 s  3.0 s  4.0 s  5.0 s  6.0 s  7.0 s  8.0 s  9.0 s  10.0 s
a         0%   143%   143%   143%   143%   143%   143%   143%   143%    143%
b         0%   100%   100%   100%   100%   100%   100%   100%   100%    100%
