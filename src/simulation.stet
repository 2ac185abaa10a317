// Runs the nodes a tick at a time, and carries their messages over the simulated network.
import ./channel { tick }
import ./network { Network }
import ./point { Point }
import ./protocol { Message, Outbox, PointId, TabletId }
import ./scenario { Scenario }
import ./server { Stream }
import ./tablet { Tablet }

pub type Simulation {
  pub readonly now: Duration = 0s,  // The time of the next step.
  pub readonly points: List<Point>,
  pub readonly tablets: List<Tablet>,
  pub readonly network: Network,
  streams: List<Stream>,
}

pub fn Simulation.new(scenario: Scenario) -> Simulation {
  setups = scenario.tablets
  var network = Network.new(scenario.points.size, scenario.conditions, scenario.seed)
  for id, setup in setups { network.place(TabletId(id), setup.position) }
  Simulation {
    points: List.filled_by(scenario.points.size, id => Point.new(PointId(id))),
    tablets: List.filled_by(setups.size, id => Tablet.new(TabletId(id), setups[id].lesson)),
    streams: List.filled_by(setups.size, id => Stream.new(TabletId(id), setups[id].lesson)),
    network,
  }
}

// Runs one tick, and returns all that the nodes sent and noted in it.
pub fn Simulation.step(edit self) -> Outbox {
  var out = Outbox {}
  for message in @network.take_arrivals(@now) { @deliver(message, edit out) }
  for edit stream in @streams { stream.tick(@now, edit out) }
  for edit point in @points { point.tick(@now, edit out) }
  for edit tablet in @tablets { tablet.tick(@now, edit out) }
  for message in out.messages { @network.send(@now, message) }
  @now += tick
  out
}

fn Simulation.deliver(edit self, message: Message, edit out: Outbox) {
  match message {
    :beacon(from) => for (to, signal) in @network.carry_beacon(from) {
      @tablets[Int(to)].hear_beacon(@now, from, signal)
    }
    :up(from, to, frame) => if @network.carry_up(from, to) is some(signal) {
      @points[Int(to)].hear_tablet(@now, from, signal, frame, edit out)
    }
    :down(from, to, frame) => if @network.carry_down(from, to) {
      @tablets[Int(to)].receive(@now, from, frame, edit out)
    }
    :to_server(from, status) => @streams[Int(status.tablet)].receive(@now, from, status, edit out)
    :from_server(to, tablet, packet) => @points[Int(to)].hear_server(tablet, packet)
  }
}
