import ./airtime { Signal, cost }
import ./lesson { Lesson }
import ./network { Conditions }
import ./scenario { TabletSetup }
import ./trial { Lag, Trial, WireMs, event, position, pupil, school }

test "each tablet joins its strongest point, and gets its whole lesson" {
  trial = Trial.run(school([pupil(1_200, [-50, -60]), pupil(2_400, [-82, -81]), pupil(1_200, [])]))
  expect trial.places() == [0, 1, none]
  expect trial.delivered == [250, 500, 0]
  expect trial.airtime == [250 * 285, 500 * 1_947, 0]
  expect trial.count(note => note is :duplicate(_)) == 0
}

test "a tablet passes over a point that can't hear it" {
  trial = Trial.run(school([pupil(1_200, [-50, -60], unheard_by: [0])]))
  expect trial.places() == [1] and trial.delivered == [250]
}

test "a tablet that went unheard for a long time is served as soon as it walks nearer" {
  quiet = pupil(1_200, [-70], unheard_by: [0])
  between = position([-70, -80], unheard_by: [0, 1])
  nearer = position([-50, -80], unheard_by: [1])
  events: List<Event> = [
    event(9s, :walk(TabletId(0), between)),
    event(10s, :walk(TabletId(0), nearer)),
  ]
  trial = Trial.run(Scenario { ..school([quiet], duration: 11s), events })
  expect trial.places() == [0] and trial.delivered == [250]
}

test "a distant tablet with a large demand doesn't slow a near one" {
  trial = Trial.run(school([pupil(12_000, [-82]), pupil(12_000, [-50])], duration: 3_020ms))
  expect trial.delivered[1] == 2_500
  expect 900 < trial.delivered[0] < 940  // The rest of 2.5s, at 1,947us a packet.
}

test "a bad network repeats packets, but each reaches the lesson once" (seed: Int) {
  conditions = Conditions {
    radio_loss_percent: 20,
    wire_loss_percent: 20,
    wire_repeat_percent: 20,
    wire_jitter_ms: 30,
  }

  trial = Trial.run(Scenario { ..school([pupil(1_200, [-50])], duration: 6s), conditions, seed })
  expect trial.delivered == [250]
  expect trial.count(note => note is :duplicate(_)) > 0
}

// One tablet, which starts on the first point and can also hear the second.
fn with_events(take events: List<Event>) -> Trial {
  Trial.run(Scenario { ..school([pupil(1_200, [-50, -60])]), events })
}

test "a tablet rides out a short reboot" {
  trial = with_events([event(1s, :reboot(PointId(0), 200ms))])
  expect trial.places() == [0] and trial.delivered == [250]
  expect trial.simulation.tablets[0].session == 1
}

test "a tablet leaves a point that stays down, even if a shorter reboot overlaps" {
  trial = with_events([event(1_100ms, :reboot(PointId(0), 0s)), event(1s, :reboot(PointId(0), 1h))])
  expect trial.places() == [1] and trial.delivered == [250]
}

test "a tablet waits for the first point to come back when all are down" {
  trial = with_events([event(1s, :reboot(PointId(0), 1h)), event(1s, :reboot(PointId(1), 2s))])
  expect trial.places() == [1] and trial.delivered == [250]
}

test "packets stop while a tablet's only point is unplugged, and then catch up" {
  (downtime, delivered) = each((1h, 49), (2s, 250))
  events = [event(1s, :unplug(PointId(0), downtime))]
  expect Trial.run(Scenario { ..school([pupil(1_200, [-50])]), events }).delivered == [delivered]
}

// The point offers a tablet at 1,300ms, goes off the air at 1,400ms and is back at 1,600ms.
test "an offer from before a point went off the air doesn't hold up its next one" {
  var scenario = school([pupil(12_000, [-50, -60]), pupil(12_000, [-50])], duration: 2s)
  for edit tablet in scenario.tablets { tablet.lesson.opens_at = 1_200ms }
  scenario.events = [event(400ms, :unplug(PointId(0), 1_200ms))]
  expect Trial.run(scenario).places() == [1, 0]
}

test "a tablet that walks out of range finds another point, and the first forgets it" {
  trial = with_events([event(1s, :walk(TabletId(0), position([none, none, -70])))])
  expect trial.places() == [2] and trial.delivered == [250]
  expect trial.simulation.point(PointId(0)).clients.is_empty()

  // The packets of the half second that it took to notice were waiting there.
  expect trial.count(note => note is :forwarded(_, _, _, count) and count > 40) == 1
}

test "a crowded class is shared with the point next door" {
  trial = Trial.run(school(List.filled(10, pupil(6_000, [-50, -60]))))
  expect trial.places().count(place => place == 0) == 5
  expect trial.places().count(place => place == 1) == 5
  expect trial.delivered == List.filled(10, 1_250)
  expect trial.count(note => note is :answered(_, _, _, _)) == 5
}

// The third point agrees to a tablet of the first's at 690ms, and opens a lesson of its own. The
// offer is repeated at 740ms, and the second point's comes at 750ms. That would take it to 98%.
test "a neighbor that has second thoughts still counts the tablet that it agreed to take" {
  var west = pupil(12_000, [-50, none, -60]), east = pupil(12_000, [none, -50, -70])
  var local = pupil(12_000, [none, none, -50])
  (east.lesson.opens_at, local.lesson.opens_at) = (600ms, 700ms)
  var scenario = school([west, west, east, east, east, local], duration: 900ms)
  scenario.conditions = Conditions { wire_delay_ms: 90 }
  scenario.events = [event(0s, :reboot(PointId(1), 60ms))]  // Its searches come 60ms later.
  expect Trial.run(scenario).places() == [2, 0, 1, 1, 1, 2]
}

type Offset = Int where 0 <= it <= 300
type Weaker = Int where -75 <= it <= -60

// Two points at 143% each have one tablet that can move to a third, which is at 28.5%. That has
// room for both, unless the first tablet walks far enough from it.
fn check_room_is_shared(wire_ms: WireMs, walk_ms: Offset, lag_ms: Lag, signal: Weaker) {
  var tablets: List<TabletSetup> = [
    pupil(12_000, [-50, none, -60]),
    pupil(12_000, [none, -50, -70]),
  ]
  tablets.grow_by(4, pupil(12_000, [-50]))
  tablets.grow_by(4, pupil(12_000, [none, -50]))
  tablets.push(pupil(12_000, [none, none, -50]))

  var scenario = school(tablets)
  scenario.conditions = Conditions { wire_delay_ms: wire_ms }
  scenario.events = [
    event(400ms + walk_ms * 1ms, :walk(TabletId(0), position([-50, none, signal]))),
    event(0s, :reboot(PointId(0), lag_ms * 1ms)),  // Its searches come this much later.
  ]

  var trial = Trial.new(scenario), guests = Map<TabletId, Int>()
  while trial.simulation.now < 1_500ms {
    for message in trial.step().messages {
      :down(_, tablet, :invitation(invitation)) = message else continue
      if invitation.target != PointId(2) { continue }
      estimate = invitation.plan.estimate
      guests[tablet] = cost(estimate.demand, estimate.target_signal)
      expect 285_000 + guests.values().sum() <= 1_000_000
    }
  }

  expect not guests.is_empty()
}

test "the tablets that are invited to a point fit there together, even if one has walked" (
  wire_ms: WireMs,
  walk_ms: Offset,
  lag_ms: Lag,
  signal: Weaker,
) {
  set_time_limit(120s)
  check_room_is_shared(wire_ms, walk_ms, lag_ms, signal)
}

// The third point agrees to 28.5% at 650ms, and to 40.8% at 690ms. By 740ms, the first is 56.2%.
test "a tablet that has got costlier since its offer doesn't take another's room" {
  check_room_is_shared(wire_ms: 90, walk_ms: 120, lag_ms: 60, signal: -72)
}

test "a full point still welcomes a tablet that comes by its own search" {
  var scenario = school([pupil(1_200, [-50, -60]), pupil(50_000, [none, -50])])
  scenario.events = [event(1s, :unplug(PointId(0), 1h))]
  trial = Trial.run(scenario)
  expect trial.places() == [1, 1] and trial.delivered[0] == 250
}

test "tablets that won't move stay connected, and the others go in their place" {
  // These two cost the most, so they're asked first.
  stubborn = TabletSetup { ..pupil(6_000, [-66, -67]), attitude: each(:refuses, :ignores) }
  trial = Trial.run(school(List.filled(2, stubborn) + List.filled(4, pupil(6_000, [-50, -60]))))
  expect trial.places()[..2] == [0, 0] and trial.places().count(place => place == 1) == 3
  expect trial.simulation.tablets[..2].all(tablet => tablet.session == 1)
  expect trial.simulation.point(PointId(0)).steering.setbacks.refusals.size == 2
  expect trial.delivered == List.filled(6, 1_250)
}

test "a point finds the one neighbor that works, behind eleven that are unplugged" {
  signals = List<Signal?>.filled(12, -60) + [-66]
  var scenario = school(List.filled(2, pupil(12_000, signals)))
  scenario.points = List.filled_by(13, id => "p{id}")

  // Their wires come back for a millisecond each second, which keeps them on the air.
  for second in 0..4 {
    for id in 1..=11 {
      scenario.events.push(event(second * 1s + 1ms, :unplug(PointId(id), 999ms)))
    }
  }

  expect Trial.run(scenario).places() == [12, 0]
}

test "a point finds the one tablet that will move, behind sixty that ignore it" {
  var tablets = List.filled(60, TabletSetup { ..pupil(400, [-50, -60]), attitude: :ignores })
  tablets.push(pupil(300, [-50, -60]))
  for edit tablet in tablets { tablet.lesson.closes_at = 1h }
  expect Trial.run(school(tablets, duration: 14s)).places()[60] == 1
}

test "a tablet that the neighbor can't hear tries once, goes back and loses nothing" {
  quiet = pupil(12_000, [-50, -60], unheard_by: [1])
  trial = Trial.run(school([quiet, pupil(12_000, [-50])]))
  expect trial.places() == [0, 0] and trial.delivered == [2_500, 2_500]
  expect trial.simulation.tablets[0].session == 3
}

test "a silent tablet isn't asked again each time that the point's load flickers" {
  // Every 200ms, another lesson opens for 150ms, and takes the point from 47.5% to 71%.
  var tablets: List<TabletSetup> = [
    TabletSetup { ..pupil(10_000, [-50, -60]), attitude: :ignores },
    pupil(10_000, [-50]),
  ]
  for burst in 0..10 {
    opens_at = 590ms + burst * 200ms
    lesson = Lesson { demand: 10_000, opens_at, closes_at: opens_at + 150ms }
    tablets.push(TabletSetup { ..pupil(0, [-50]), lesson })
  }

  trial = Trial.run(school(tablets))
  expect trial.simulation.point(PointId(0)).steering.setbacks.refusals[TabletId(0)].count == 1
}

// Thirty tablets, which load the first point to 143% from 1s, and walk out of the second's range.
fn crowd_that_walks(at: Duration) -> Trial {
  var setup = pupil(2_000, [-55, -62])
  setup.lesson.opens_at = 1s
  events = List.filled_by(30, id => event(at, :walk(TabletId(id), position([-55]))))
  Trial.run(Scenario { ..school(List.filled(30, setup), duration: 2_500ms), events })
}

test "nobody is invited to a point that it last heard 400ms ago" {
  expect crowd_that_walks(800ms).count(note => note is :invited(_, _, _)) == 0
}

test "a walk may come at any time between two beacons, and only the first tablet is caught out" {
  trial = crowd_that_walks(each(902, 950, 1_001) * 1ms)
  expect trial.count(note => note is :invited(_, _, _)) == 1
  expect trial.places().all(place => place == 0)
}

test "no tablet is invited while either point is unplugged" {
  var scenario = school([pupil(12_000, [-50, -60]), pupil(12_000, [-50])], duration: 1_400ms)
  scenario.events = [event(400ms, :unplug(PointId(each(0, 1)), 1h))]
  var trial = Trial.run(scenario)
  expect trial.places() == [0, 0]  // The point is about to go off the air.
  while trial.simulation.now < 4s { trial.step() }
  expect trial.count(note => note is :invited(_, _, _)) == 0
}

test "a wire of 100ms allows invitations, and a slower one doesn't" {
  (wire_delay_ms, place) = each((100, 1), (101, 0))
  var scenario = school([pupil(12_000, [-50, -60]), pupil(12_000, [-50])])
  scenario.conditions = Conditions { wire_delay_ms }
  expect Trial.run(scenario).places() == [place, 0]
}

// The point offers a tablet at 600ms, and repeats that until 750ms.
test "what a point sends while it's unplugged is lost, even if the wire is back before it's due" {
  var scenario = school([pupil(12_000, [-50, -60]), pupil(12_000, [-50])], duration: 1s)
  scenario.conditions = Conditions { wire_delay_ms: 90 }
  scenario.events = [event(1ms, :unplug(PointId(0), 679ms))]
  expect Trial.run(scenario).count(note => note is :invited(_, _, _)) == 0
}

type DelayMs = Int where 1 <= it <= 300
type Millisecond = Int where 0 <= it <= 1_000

// A neighbor replies to every offer that reaches it. The server answers the first status that
// reaches it, as both lessons are open from the start.
test "a message crosses the wire if its sender is plugged in as it leaves, and its receiver as it arrives" (
  delay_ms: DelayMs,
  is_source: Bool,
  from_ms: Millisecond,
  for_ms: Millisecond,
) {
  (delay, from, until) = (delay_ms * 1ms, from_ms * 1ms, (from_ms + for_ms) * 1ms)
  var scenario = school([pupil(12_000, [-50, -60]), pupil(12_000, [-50])])
  for edit tablet in scenario.tablets { tablet.lesson.opens_at = 0s }
  scenario.conditions = Conditions { wire_delay_ms: delay_ms }
  unplugged = PointId(if is_source { 0 } else { 1 })
  scenario.events = [event(from, :unplug(unplugged, until - from))]

  var trial = Trial.new(scenario), replies_due = List<Duration>(), replies = List<Duration>()
  var first_packet_due: Duration? = none, first_packet: Duration? = none
  while trial.simulation.now < 3s {
    now = trial.simulation.now
    cant_send: PointId? = if from <= now < until { unplugged } else { none }
    cant_receive: PointId? = if from <= now + delay < until { unplugged } else { none }
    for message in trial.step().messages {
      match message {
        :peer(sender, receiver, :offer(_)) if sender != cant_send and receiver != cant_receive =>
          replies_due.push(now + delay)
        :peer(_, _, :reply(_)) => replies.push(now)
        :to_server(sender, _) if sender != cant_send =>
          first_packet_due = first_packet_due else (now + delay)
        :from_server(_, _, _) => first_packet = first_packet else now
        else => {}
      }
    }
  }

  expect replies == replies_due.filter(at => at < 3s) and first_packet == first_packet_due
}
