const sample = """
  \{
    "seconds": 5, "seed": 7, "points": ["a", "b"], "network": \{"wire_loss_percent": 3},
    "tablets": [
      \{"name": "row", "count": 2, "demand_kbps": 800, "signals_dbm": \{"a": -82, "b": -83}},
      \{"name": "kim", "demand_kbps": 0, "signals_dbm": \{"b": -40}, "unheard_by": ["b"],
       "opens_at_ms": 20, "closes_at_ms": 30, "when_invited": "ignores"}
    ],
    "events": [
      \{"type": "reboot", "at_ms": 9, "point": "a", "for_ms": 1},
      \{"type": "unplug", "at_ms": 8, "point": "b", "for_ms": 2},
      \{"type": "walk", "at_ms": 7, "tablet": "row", "signals_dbm": \{}}
    ]
  }
  """

// The message for the sample with one piece replaced.
fn problem(piece: Str, replacement: Str) -> Text {
  _ = parse(sample.replace(piece, replacement)) catch e { return e.message }
  "none"
}

test "groups are numbered, and a signal that's too weak is out of range" {
  scenario = parse(sample)
  expect scenario.duration == 5s and scenario.seed == 7 and scenario.points == ["a", "b"]
  expect scenario.conditions == Conditions { wire_loss_percent: 3 }
  expect scenario.tablets.map(tablet => tablet.name) == ["row-1", "row-2", "kim"]

  [_, row, kim] = scenario.tablets else panic("there are three")
  expect row.lesson == Lesson { demand: 800, opens_at: 1s, closes_at: 24h }
  expect row.position == Position { signals: Map.of_pairs([(PointId(0), -82)]) }
  expect kim.lesson == Lesson { demand: 0, opens_at: 20ms, closes_at: 30ms }
  expect row.attitude == :accepts and kim.attitude == :ignores
  expect kim.position.unheard_by == [PointId(1)]
}

test "a walk may name a group, or one of its tablets" {
  gone = Position { signals: Map() }
  expect parse(sample).events == [
    Event { at: 9ms, change: :reboot(PointId(0), 1ms) },
    Event { at: 8ms, change: :unplug(PointId(1), 2ms) },
    Event { at: 7ms, change: :walk(TabletId(0), gone) },
    Event { at: 7ms, change: :walk(TabletId(1), gone) },
  ]

  expect parse(sample.replace(`"tablet": "row"`, `"tablet": "row-2"`)).events[2..]
    == [Event { at: 7ms, change: :walk(TabletId(1), gone) }]
}

test problem {
  `"point": "a"`, `"point": "z"`     => `there's no point named "z"`
  `"tablet": "row"`, `"tablet": "z"` => `there's no tablet named "z"`
  `"kim"`, `"row"`                   => `the name "row" is used twice`
  `["a", "b"]`, `[]`                 => "there has to be at least one point"
  `["a", "b"]`, `["a", "a"]`         => `the name "a" is used twice`
  `"kim"`, `"row-2"`                 => `the name "row-2" is used twice`
  `"b": -83`, `"c": -83`             => `there's no point named "c"`
  `["b"]`, `["d"]`                   => `there's no point named "d"`
  `: 30`, `: 19`                     => `the lesson of "kim" closes before it opens`
  `"kim"`, `" "`                     => `"tablets[1].name": can't be blank`
  `800`, `-1`                        => `"tablets[0].demand_kbps": must be 0 to 1000000`
  `-40`, `40`                        => `"tablets[1].signals_dbm.*, line 5": must be -150 to 0`
  `"seed"`, `"sead"`                 => "line 2: sead isn't allowed here. Did you mean seed?"
}

fn with_channels(channels: Str) -> Text {
  `{"seconds": 1, "points": ["a", "b", "c", "d"], "tablets": [], "channels": [` + channels + "]}"
}

test "a channel may have a point's name, and an unlisted point has one to itself" {
  scenario =
    parse(with_channels(`{"name": "a", "points": ["c"]}, {"name": "6", "points": ["d", "a"]}`))
  expect scenario.channels == [
    ChannelSetup { name: "a", points: [PointId(2)] },
    ChannelSetup { name: "6", points: [PointId(3), PointId(0)] },
  ]

  expect scenario.channel_ids().map(id => Int(id)) == [0, 1, 2, 0]
  expect parse(with_channels("")).channel_ids().map(id => Int(id)) == [0, 1, 2, 3]
}

// The message for this channel, after one named "1" that has the point a.
fn channel_problem(channel: Str) -> Text {
  _ = parse(with_channels(`{"name": "1", "points": ["a"]}, ` + channel)) catch e {
    return e.message
  }

  "none"
}

test channel_problem {
  `{"name": " ", "points": ["b"]}`      => `"channels[1].name": can't be blank`
  `{"name": "1", "points": ["b"]}`      => `the name "1" is used twice`
  `{"name": "6", "points": []}`         => `the channel "6" has no points`
  `{"name": "6"}`                       => `the channel "6" has no points`
  `{"name": "6", "points": ["z"]}`      => `there's no point named "z"`
  `{"name": "6", "points": ["b", "b"]}` => `the point "b" is listed twice in the channels`
  `{"name": "6", "points": ["b", "a"]}` => `the point "a" is listed twice in the channels`
}
