// Whole runs in which points share a channel.
import ./airtime { Signal, cost }
import ./network { Conditions }
import ./protocol { PointId, TabletId }
import ./scenario { Change, Scenario, TabletSetup }
import ./tablet { Attitude }
import ./trial { Lag, Trial, WireMs, event, position, pupil, school, sharing }

test "a distant tablet at one point doesn't slow a near one at another" {
  scenario = school([pupil(12_000, [-82]), pupil(12_000, [none, -50])], duration: 3_020ms)
  trial = Trial.run(Scenario { ..scenario, channels: sharing([0, 1]) })
  expect trial.delivered[1] == 2_500
  expect 900 < trial.delivered[0] < 940  // The rest of 2.5s, at 1,947us a packet.
}

test "while a point is down or off the air, the others have all of the airtime" {
  var scenario = school([pupil(60_000, [-50]), pupil(60_000, [none, -50])], duration: 2s)
  change: Change = each(:reboot(PointId(0), 1h), :unplug(PointId(0), 1h))
  var trial =
    Trial.run(Scenario { ..scenario, channels: sharing([0, 1]), events: [event(1s, change)] })
  before = trial.airtime
  for _ in 0..570 { trial.step() }
  expect trial.airtime == [before[0], before[1] + 2_000 * 285, 0]
}

test "a point that keeps rebooting takes nothing from a slow packet at another" {
  scenario = Scenario { ..school([pupil(12_000, [-82])]), channels: sharing([0, 1]) }
  events = List.filled_by(4_000, ms => event(ms * 1ms, :reboot(PointId(1), 0s)))
  expect Trial.run(Scenario { ..scenario, events }).delivered == Trial.run(scenario).delivered
}

// The first two points share a channel, and each has three tablets that could go to the third. They
// cost 9.5% each, and one more that can't move costs 71%.
fn two_crowds() -> Scenario {
  tablets = List.filled(3, pupil(4_000, [-50, none, -60]))
    + List.filled(3, pupil(4_000, [none, -50, -60]))
    + [pupil(30_000, [-50])]
  Scenario { ..school(tablets), channels: sharing([1, 0]) }
}

// When each invitation was first sent, and by which point.
fn Trial.invitations(self) -> List<(Duration, Int)> {
  var first_sent = Map<(Int, Int), Duration>()
  for (at, note) in @notes {
    :invited(from, _, invitation) = note else continue
    _ = first_sent.get_or_insert((Int(from), Int(invitation.move)), at)
  }

  first_sent.map(((from, _), at) => (at, from))
}

fn Trial.inviters(self) -> List<Int> { @invitations().map(invitation => invitation.1) }

test "points take turns, and each move begins when the last has ended" {
  expect Trial.run(two_crowds()).invitations()
    == [(604ms, 0), (613ms, 1), (704ms, 0), (713ms, 1), (804ms, 0), (813ms, 1)]
}

test "the first point begins, even if the second started at another time" {
  var scenario = two_crowds()
  scenario.events = [event(0s, :reboot(PointId(1), each(10, 50, 90) * 1ms))]
  expect Trial.run(scenario).inviters() == [0, 1, 0, 1, 0, 1]
}

test "a point whose moves all fail doesn't keep the turn" {
  var scenario = two_crowds()
  attitude = each(Attitude.all)
  for edit tablet in scenario.tablets[..3] {
    tablet.attitude = attitude
    tablet.position.unheard_by = [PointId(2)]
  }

  trial = Trial.run(scenario)
  expect trial.inviters() == [0, 1, 0, 1, 0, 1] and trial.places() == [0, 0, 0, 2, 2, 2, 0]
}

test "a point may fail at any millisecond of its move, and the other still makes its own" {
  set_time_limit(120s)
  var scenario = two_crowds()
  scenario.tablets[6] = pupil(40_000, [none, -50])
  first = PointId(0)
  change: Change = each(:reboot(first, 0s), :reboot(first, 1h), :unplug(first, 1h))
  scenario.events = [event(each(599..=609) * 1ms, change)]
  expect Trial.run(scenario).places()[3..] == [2, 2, 2, 1]
}

// The first point is at 114%. Its tablets would cost 28.5% at the second, and 40.8% at the third.
fn crowd_beside_a_channel() -> Scenario {
  Scenario { ..school(List.filled(4, pupil(12_000, [-50, -60, -70]))), channels: sharing([1, 2]) }
}

test "what one point says of its channel's load goes for the others too" {
  var scenario = crowd_beside_a_channel()
  scenario.tablets.push(pupil(6_000, [none, -50]))
  expect Trial.run(scenario).places() == [1, 0, 0, 1, 1]
}

test "a point that doesn't reply is no reason to leave its channel alone" {
  var scenario = crowd_beside_a_channel()
  scenario.events = [event(500ms, :unplug(PointId(1), 1h))]
  expect Trial.run(Scenario { ..scenario, duration: 900ms }).places() == [2, 0, 0, 0]
}

// Two tablets join the first point, and walk toward the second. Each then costs 97% where it is,
// and would cost 14%.
fn two_walkers() -> Scenario {
  events = List.filled_by(2, id => event(400ms, :walk(TabletId(id), position([-82, -50]))))
  Scenario { ..school(List.filled(2, pupil(6_000, [-50]))), channels: sharing([0, 1]), events }
}

test "tablets move within a channel until none would cost less elsewhere, and miss nothing" {
  trial = Trial.run(two_walkers())
  expect trial.places() == [1, 1] and trial.delivered == [1_250, 1_250]
  expect trial.inviters() == [0, 0]
}

// The first tablet is invited at 604ms.
test "a point knows that its tablet has arrived at another on the channel, even with no wire" {
  var scenario = two_walkers()
  scenario.events.push(event(605ms, :unplug(PointId(0), 1h)))
  var trial = Trial.run(Scenario { ..scenario, duration: 607ms })
  source = trial.simulation.point(PointId(0))
  expect source.clients.has(TabletId(0)) and not source.steering.is_moving()
  expect trial.simulation.channel_of(PointId(0)).served_load() == 973_500 + 142_500
  for _ in 0..1_000 {
    expect not trial.step().messages.any(message => {
      message is :down(from, to, _) and (from, to) == (PointId(0), TabletId(0))
    })
  }
}

test "a move within a channel needs the wire, as any other does" {
  var scenario = two_walkers()
  scenario.events.push(event(400ms, :unplug(PointId(each(0, 1)), 1h)))
  expect Trial.run(Scenario { ..scenario, duration: 1_400ms }).inviters() == []
}

type Adequate = Int where -74 <= it <= -55

// Four points at 143% or more each have a tablet that can move to one of two others. Those share a
// channel, which is at 28.5%.
test "the tablets that are invited to a channel fit there together" (
  guests: [Adequate; 4],
  lags: [Lag; 4],
  wire_ms: WireMs,
) {
  set_time_limit(120s)
  var scenario = school([pupil(12_000, [-50])], duration: 2s)
  scenario.points = List.filled_by(6, id => "p{id}")
  scenario.channels = sharing([0, 1])
  scenario.conditions = Conditions { wire_delay_ms: wire_ms }
  for id, signal in guests {
    home = id + 2
    var signals: [Signal?; 6] = [none; 6]
    signals[home] = -50
    scenario.tablets.push(pupil(60_000, signals))
    signals[id % 2] = signal
    scenario.tablets.push(pupil(12_000, signals))

    // Its searches come later.
    scenario.events.push(event(0s, :reboot(PointId(home), lags[id] * 1ms)))
  }

  var invited = Set<Int>()
  for (_, note) in Trial.run(scenario).notes {
    if note is :invited(from, _, _) { invited.add(Int(from) - 2) }
  }

  expect 0 < invited.keys().sum(id => cost(12_000, guests[id])) <= 1_000_000 - 285_000
}
