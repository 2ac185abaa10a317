// Reads a scenario from JSON. README.md describes the format.
import json { Json }
import ./airtime { Demand, Signal }
import ./lesson { Lesson }
import ./network { Conditions, Position }
import ./protocol { PointId, TabletId }
import ./scenario { ChannelSetup, Event, Scenario, TabletSetup }
import ./tablet { Attitude }

// These ranges keep the arithmetic exact, and are far beyond any classroom.
type Seconds = Int where 1 <= it <= 86_400
type Milliseconds = Int where 0 <= it <= 86_400_000
type Count = Int where 1 <= it <= 10_000
type Dbm = Int where -150 <= it <= 0

type Name = Text where not it.is_blank(), "can't be blank"

data ScenarioFile is Json {
  seconds: Seconds,
  seed: Int = 1,
  points: List<Name>,
  channels: List<ChannelEntry> = [],
  tablets: List<Group>,
  network: Conditions = Conditions {},
  events: List<EventEntry> = [],
}

// `points` has a default so that leaving it out gets the message that names the channel.
data ChannelEntry is Json { name: Name, points: List<Text> = [] }

// One tablet, or `count` that are alike.
data Group is Json {
  name: Name,
  count: Count?,
  demand_kbps: Demand,
  signals_dbm: Map<Text, Dbm>,
  unheard_by: List<Text> = [],
  when_invited: Attitude = :accepts,
  opens_at_ms: Milliseconds = 1_000,
  closes_at_ms: Milliseconds = 86_400_000,
}

type EventEntry = reboot(Outage) | unplug(Outage) | walk(Walk)

EventEntry is Json { tag = :member("type") }

data Outage { at_ms: Milliseconds, point: Text, for_ms: Milliseconds }

// `tablet` names one tablet, or a whole group.
data Walk {
  at_ms: Milliseconds,
  tablet: Text,
  signals_dbm: Map<Text, Dbm>,
  unheard_by: List<Text> = [],
}

pub type Invalid { pub message: Text }

type PointIds = Map<Text, PointId>
type TabletIds = Map<Text, List<TabletId>>  // By the name of a tablet or a group.

pub fn parse(source: [u8]) -> Scenario {
  file = json.decode_strict<ScenarioFile>(source) catch e { fail Invalid { message: "{e}" } }
  if file.points.is_empty() {
    fail Invalid { message: "there has to be at least one point" }
  }

  var points = PointIds()
  for id, name in file.points {
    if points.put(name, PointId(id)) is not none { fail named_twice(name) }
  }

  var tablets = List<TabletSetup>(), tablet_ids = TabletIds()
  for group in file.tablets {
    lesson = group.lesson()
    position = find_position(points, group.signals_dbm, group.unheard_by)
    names = group.member_names()
    members = List.filled_by(names.size, member => TabletId(tablets.size + member))
    if group.count is not none { add_name(edit tablet_ids, group.name, members) }
    for member, name in names {
      add_name(edit tablet_ids, name, [members[member]])
      tablets.push(TabletSetup { name, lesson, position, attitude: group.when_invited })
    }
  }

  Scenario {
    duration: Duration.from_seconds(file.seconds),
    seed: file.seed,
    points: file.points,
    channels: find_channels(points, file.channels),
    tablets,
    conditions: file.network,
    events: file.events.flat_map(entry => entry.events(points, tablet_ids)),
  }
}

fn find_channels(points: PointIds, entries: [ChannelEntry]) -> List<ChannelSetup> {
  var names = Set<Text>(), listed = Set<Text>()
  for entry in entries {
    if not names.add(entry.name) { fail named_twice(entry.name) }
    if entry.points.is_empty() {
      fail Invalid { message: "the channel \"{entry.name}\" has no points" }
    }

    for name in entry.points {
      if not listed.add(name) {
        fail Invalid { message: "the point \"{name}\" is listed twice in the channels" }
      }
    }
  }

  entries.map(entry => ChannelSetup {
    name: entry.name,
    points: entry.points.map(name => find_point(points, name)),
  })
}

fn add_name(edit tablet_ids: TabletIds, name: Str, take members: List<TabletId>) {
  if tablet_ids.put(name, members) is not none { fail named_twice(name) }
}

fn named_twice(name: Str) -> Invalid { Invalid { message: "the name \"{name}\" is used twice" } }

fn Group.member_names(self) -> List<Text> {
  count = @count else return [@name]
  List.filled_by(count, position => "{@name}-{position + 1}")
}

fn Group.lesson(self) -> Lesson {
  if @closes_at_ms < @opens_at_ms {
    fail Invalid { message: "the lesson of \"{@name}\" closes before it opens" }
  }

  Lesson { demand: @demand_kbps, opens_at: @opens_at_ms * 1ms, closes_at: @closes_at_ms * 1ms }
}

fn EventEntry.events(self, points: PointIds, tablet_ids: TabletIds) -> List<Event> {
  match self {
    :reboot(Outage { at_ms, point, for_ms }) => [
      Event { at: at_ms * 1ms, change: :reboot(find_point(points, point), for_ms * 1ms) },
    ]
    :unplug(Outage { at_ms, point, for_ms }) => [
      Event { at: at_ms * 1ms, change: :unplug(find_point(points, point), for_ms * 1ms) },
    ]
    :walk(walk) => {
      walkers = tablet_ids.get(walk.tablet)
        else fail Invalid { message: "there's no tablet named \"{walk.tablet}\"" }

      position = find_position(points, walk.signals_dbm, walk.unheard_by)
      walkers.map(tablet => Event { at: walk.at_ms * 1ms, change: :walk(tablet, position) })
    }
  }
}

fn find_point(points: PointIds, name: Str) -> PointId {
  points.get(name) else fail Invalid { message: "there's no point named \"{name}\"" }
}

fn find_position(points: PointIds, signals_dbm: Map<Text, Dbm>, unheard_by: [Text]) -> Position {
  var signals = Map<PointId, Signal>()
  for name, dbm in signals_dbm {
    point = find_point(points, name)
    if Signal.of(dbm) is some(signal) { signals[point] = signal }  // Otherwise it's out of range.
  }

  Position { signals, unheard_by: unheard_by.map(name => find_point(points, name)) }
}
