// What a run simulates. A point's or a tablet's id is its position in these lists.
import ./lesson { Lesson }
import ./network { Conditions, Position }

pub data Scenario {
  duration: Duration,
  seed: Int = 1,
  points: List<Text>,
  tablets: List<TabletSetup>,
  conditions: Conditions = Conditions {},
}

pub data TabletSetup { name: Text, lesson: Lesson, position: Position }
