{
  "seconds": 20,
  "points": ["room-1", "room-2"],
  "tablets": [
    {"name": "front", "count": 4, "demand_kbps": 4000, "signals_dbm": {"room-1": -48, "room-2": -79}},
    {"name": "middle", "count": 3, "demand_kbps": 4000, "signals_dbm": {"room-1": -60, "room-2": -69}},
    {"name": "back", "count": 3, "demand_kbps": 4000, "signals_dbm": {"room-1": -68, "room-2": -70}},
    {"name": "old", "demand_kbps": 4000, "signals_dbm": {"room-1": -71, "room-2": -72},
     "when_invited": "refuses"}
  ]
}
