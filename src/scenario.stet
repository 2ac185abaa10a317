// What a run simulates. A point's or a tablet's id is its position in these lists.
import ./lesson { Lesson }
import ./network { Conditions, Position }
import ./protocol { PointId, TabletId }
import ./tablet { Attitude }

pub data Scenario {
  duration: Duration,
  seed: Int = 1,
  is_steering: Bool = true,  // Whether the points offer and invite tablets.
  points: List<Text>,
  tablets: List<TabletSetup>,
  conditions: Conditions = Conditions {},
  events: List<Event> = [],  // In any order.
}

pub data TabletSetup {
  name: Text,
  lesson: Lesson,
  position: Position,
  attitude: Attitude = :accepts,
}

pub data Event { at: Duration, change: Change }

pub type Change =
  | reboot(PointId, downtime: Duration)
  | unplug(PointId, downtime: Duration)  // It stays up, but has no wire.
  | walk(TabletId, Position)
