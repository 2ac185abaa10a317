{
  "seconds": 40,
  "points": ["room-1", "room-2", "hall"],
  "network": {"radio_loss_percent": 5, "wire_loss_percent": 2, "wire_repeat_percent": 2, "wire_jitter_ms": 10},
  "tablets": [
    {"name": "front", "count": 8, "demand_kbps": 2000, "signals_dbm": {"room-1": -48, "room-2": -78, "hall": -80}},
    {"name": "wall", "count": 8, "demand_kbps": 2000, "signals_dbm": {"room-1": -62, "room-2": -66}},
    {"name": "door", "count": 6, "demand_kbps": 2000, "signals_dbm": {"room-1": -67, "room-2": -74, "hall": -69}},
    {"name": "old", "demand_kbps": 2000, "signals_dbm": {"room-1": -71, "room-2": -72}, "when_invited": "refuses"},
    {"name": "mute", "demand_kbps": 2000, "signals_dbm": {"room-1": -71, "hall": -73}, "when_invited": "ignores"},
    {"name": "faint", "demand_kbps": 2000, "signals_dbm": {"room-1": -72, "hall": -75}, "unheard_by": ["hall"]},
    {"name": "teacher", "demand_kbps": 3000, "signals_dbm": {"room-1": -45}}
  ],
  "events": [
    {"type": "reboot", "at_ms": 12000, "point": "room-2", "for_ms": 5000},
    {"type": "walk", "at_ms": 25000, "tablet": "teacher", "signals_dbm": {"hall": -55}},
    {"type": "unplug", "at_ms": 30000, "point": "hall", "for_ms": 1000}
  ]
}
