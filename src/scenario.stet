// What a run simulates. A point's or a tablet's id is its position in these lists.
import ./lesson { Lesson }
import ./network { Conditions, Position }
import ./protocol { ChannelId, PointId, TabletId }
import ./tablet { Attitude }

pub data Scenario {
  duration: Duration,
  seed: Int = 1,
  is_steering: Bool = true,  // Whether the points offer and invite tablets.
  points: List<Text>,
  channels: List<ChannelSetup> = [],  // No point is in two.
  tablets: List<TabletSetup>,
  conditions: Conditions = Conditions {},
  events: List<Event> = [],  // In any order.
}

pub data ChannelSetup { name: Text, points: List<PointId> } where not points.is_empty()

// Each point's channel. An unlisted point has one to itself. They're numbered in the order of their
// first points, so the order of the lists in `channels` has no effect on a run.
pub fn Scenario.channel_ids(self) -> List<ChannelId> {
  var ids: List<ChannelId?> = List.filled(@points.size, none), count = 0
  for point in 0..@points.size {
    if ids[point] is not none { continue }
    ids[point] = ChannelId(count)
    if @channels.first_where(channel => channel.points.has(PointId(point))) is some(channel) {
      for member in channel.points { ids[Int(member)] = ChannelId(count) }
    }

    count += 1
  }

  ids.map(id => id else panic("the loop gave each point a channel"))
}

pub data TabletSetup {
  name: Text,
  lesson: Lesson,
  position: Position,
  attitude: Attitude = :accepts,
}

pub data Event { at: Duration, change: Change }

pub type Change =
  | reboot(PointId, downtime: Duration)
  | unplug(PointId, downtime: Duration)  // It stays up, but has no wire.
  | walk(TabletId, Position)
