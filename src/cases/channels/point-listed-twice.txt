--- input
{
  "seconds": 5, "points": ["hall", "library", "lab"],
  "channels": [
    {"name": "1", "points": ["hall", "library"]},
    {"name": "6", "points": ["library", "lab"]}
  ],
  "tablets": [
    {"name": "x", "demand_kbps": 1200, "signals_dbm": {"hall": -55}}
  ]
}

--- exit code
1

--- error
tablets: the point "library" is listed twice in the channels
