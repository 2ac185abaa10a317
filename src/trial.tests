// Runs whole scenarios for the tests, and checks the order of packets, the airtime and the
// invitations at every tick.
import ./airtime { Demand, Signal }
import ./lesson { Lesson }
import ./network { Position }
import ./protocol { Note, Outbox, PointId }
import ./scenario { Change, ChannelSetup, Event, Scenario, TabletSetup }
import ./simulation { Simulation }
import ./witness { Witness, peers_of }

// What several tests generate.
pub type Index = Int where 0 <= it <= 2     // One of three points or tablets.
pub type WireMs = Int where 1 <= it <= 100  // A delay that allows invitations.
pub type Lag = Int where 0 <= it <= 99      // How many milliseconds late a point starts.

// The signals are from the first point, the second and so on. A point is out of range if its signal
// is none, or is past the end of the list. One at -82 is still in range.
pub fn position(signals: [Signal?], unheard_by: [Int] = []) -> Position {
  var heard = Map<PointId, Signal>()
  for id, signal in signals {
    if signal is some(level) { heard[PointId(id)] = level }
  }

  Position { signals: heard, unheard_by: unheard_by.map(id => PointId(id)) }
}

// For signals that were generated, and are all in range.
pub fn in_range(signals: [Signal]) -> List<Signal?> { signals.map(signal => some(signal)) }

// A tablet whose lesson is open from 500ms to 3s. At 1,200 kbit/s, that's 250 packets.
pub fn pupil(demand: Demand, signals: [Signal?], unheard_by: [Int] = []) -> TabletSetup {
  lesson = Lesson { demand, opens_at: 500ms, closes_at: 3s }
  TabletSetup { name: "pupil", lesson, position: position(signals, unheard_by) }
}

pub fn school(take tablets: List<TabletSetup>, duration: Duration = 4s) -> Scenario {
  Scenario { duration, points: ["a", "b", "c"], tablets }
}

// These points share a channel.
pub fn sharing(points: [Int]) -> List<ChannelSetup> {
  [ChannelSetup { name: "shared", points: points.map(id => PointId(id)) }]
}

pub fn event(at: Duration, take change: Change) -> Event { Event { at, change } }

pub data Trial {
  peers: List<List<PointId>>,  // For each point.
  simulation: Simulation,
  witness: Witness,
  delivered: List<Int>,                // For each tablet.
  airtime: List<Int>,                  // For each point.
  notes: List<(Duration, Note)> = [],  // Apart from those that are counted above.
}

pub fn Trial.new(scenario: Scenario) -> Trial {
  Trial {
    peers: List.filled_by(scenario.points.size, id => peers_of(scenario, PointId(id))),
    simulation: Simulation.new(scenario),
    witness: Witness.new(scenario),
    delivered: List.filled(scenario.tablets.size, 0),
    airtime: List.filled(scenario.points.size, 0),
  }
}

pub fn Trial.run(scenario: Scenario) -> Trial {
  var trial = Trial.new(scenario)
  while trial.simulation.now < scenario.duration { trial.step() }
  trial
}

pub fn Trial.step(edit self) -> ignorable Outbox {
  now = @simulation.now
  out = @simulation.step()
  @witness.watch(now, out)
  for note in out.notes {
    match note {
      :delivered(tablet, packet) => {
        expect packet.number == @delivered[Int(tablet)] and packet.due_at < now
        @delivered[Int(tablet)] += 1
      }
      :used_airtime(point, micros) => {
        @airtime[Int(point)] += micros
        expect @peers[Int(point)].sum(peer => @airtime[Int(peer)]) <= @simulation.now.micros()
      }
      else => @notes.push((now, note))
    }
  }

  out
}

// The id of each tablet's point.
pub fn Trial.places(self) -> List<Int?> {
  @simulation.tablets.map(tablet => tablet.connected_point().map(point => Int(point)))
}

pub fn Trial.count(self, is_wanted: fn(Note) -> Bool) -> Int {
  @notes.count(((_, note)) => is_wanted(note))
}
