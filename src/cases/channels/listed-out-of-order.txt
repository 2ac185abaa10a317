--- input
{
  "seconds": 4, "points": ["hall", "a", "b", "c", "d"],
  "channels": [
    {"name": "6", "points": ["d", "b"]},
    {"name": "1", "points": ["c", "a"]}
  ],
  "tablets": [
    {"name": "p", "demand_kbps": 8000, "signals_dbm": {"a": -50, "d": -60}, "count": 2, "closes_at_ms": 3500},
    {"name": "q", "demand_kbps": 8000, "signals_dbm": {"c": -50, "hall": -66}, "count": 2, "closes_at_ms": 3500},
    {"name": "r", "demand_kbps": 1200, "signals_dbm": {"b": -70}, "closes_at_ms": 3500}
  ],
  "events": [
    {"type": "reboot", "at_ms": 2000, "point": "b", "for_ms": 200}
  ]
}

--- output
5 tablets and 5 points for 4 s, with seed 1.
Packets delivered: 6914 of 6914 (100.0%).
Handovers: 2 moved.

TABLETS
Tablet  Point  dBm  kbit/s    Packets  Served  Mean delay  Worst delay  Copies dropped
p-1     d      -60    8000  1666/1666  100.0%        3 ms         9 ms               0
p-2     a      -50    8000  1666/1666  100.0%        3 ms         3 ms               0
q-1     hall   -66    8000  1666/1666  100.0%        3 ms         9 ms               0
q-2     c      -50    8000  1666/1666  100.0%        3 ms         4 ms               0
r       b      -70    1200    250/250  100.0%       16 ms       206 ms               0

HANDOVERS
   Time  Tablet  From  Invited to  dBm  Busier load  Outcome  Joined  Took  Forwarded
1.104 s  p-1     a     d           -60   76% -> 57%  moved    d       2 ms          4
1.113 s  q-1     c     hall        -66   57% -> 38%  moved    hall    2 ms          4

LEARNED
None.

POINTS
Point  Tablets  Peak load  Final load  Airtime used  Reboots
hall         1        22%          0%         13.1%        0
a            1        38%          0%         12.3%        0
b            1         4%          0%          2.5%        1
c            1        38%          0%         12.4%        0
d            1        19%          0%         11.3%        0

CHANNELS
Channel  Points  Tablets  Peak load  Final load  Airtime used
6             2        2        23%          0%         13.9%
1             2        2        76%          0%         24.7%

LOAD OVER TIME
Point  0.4 s  0.8 s  1.2 s  1.6 s  2.0 s  2.4 s  2.8 s  3.2 s  3.6 s  4.0 s
hall      0%     0%    22%    22%    22%    22%    22%    22%     0%     0%
a         0%     0%    19%    19%    19%    19%    19%    19%     0%     0%
b         0%     0%     4%     4%     4%     4%     4%     4%     0%     0%
c         0%     0%    19%    19%    19%    19%    19%    19%     0%     0%
d         0%     0%    19%    19%    19%    19%    19%    19%     0%     0%
