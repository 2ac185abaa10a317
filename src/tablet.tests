import ./plan { Estimate, Plan }
import ./protocol { MoveId }

const me = TabletId(0)
const near = PointId(0)
const far = PointId(1)

fn new_tablet(attitude: Attitude = :accepts) -> Tablet {
  Tablet.new(me, Lesson { demand: 1_200, opens_at: 0s, closes_at: 1h }, attitude)
}

// Runs one tick, just after both points' beacons. Returns whom the tablet greets, in which session.
fn Tablet.greetings(edit self, now: Duration) -> List<(PointId, Session)> {
  var out = Outbox {}
  @hear_beacon(now, far, -70)
  @hear_beacon(now, near, -50)
  @tick(now, edit out)
  out.messages.filter_map(message => {
    :up(_, to, :hello(hello)) = message else return none
    (to, hello.session)
  })
}

fn Tablet.hear(edit self, now: Duration, from: PointId, frame: Downlink) -> ignorable Outbox {
  var out = Outbox {}
  @receive(now, from, frame, edit out)
  out
}

// It's connected to `near` in session 1, as of 1s.
fn connected_tablet(attitude: Attitude = :accepts) -> Tablet {
  var tablet = new_tablet(attitude)
  _ = tablet.greetings(1s)
  tablet.hear(1s, near, :welcome(1))
  tablet
}

test "a tablet scans, and then greets the strongest point until it's welcomed" {
  var tablet = new_tablet()
  expect tablet.greetings(249ms) == []
  expect tablet.greetings(250ms) == [(near, 1)]
  expect tablet.greetings(269ms) == []
  expect tablet.greetings(270ms) == [(near, 1)] and tablet.connected_point() is none
  expect tablet.hear(272ms, near, :welcome(1)).notes == [:connected(me, near)]
  expect tablet.greetings(371ms) == [] and tablet.connected_point() == near
  expect tablet.greetings(372ms) == [(near, 1)]
}

test "a tablet whose point falls silent tries each point in turn, that one included" {
  var tablet = connected_tablet()
  expect tablet.greetings(1_499ms) == [(near, 1)]
  expect tablet.greetings(1_500ms) == [(near, 2)]
  expect tablet.greetings(1_700ms) == [(far, 3)]
  expect tablet.greetings(1_900ms) == [(near, 4)]
  expect tablet.greetings(2_100ms) == [(far, 5)]

  tablet.hear(2_101ms, far, :welcome(3))
  expect tablet.connected_point() is none  // That welcome was for an earlier attempt.
}

test "a search only tries a point that was heard less than 300ms ago" {
  (heard_at, choice) = each((1_200ms, near), (1_201ms, PointId(2)))
  var tablet = connected_tablet()
  tablet.hear_beacon(heard_at, PointId(2), -30)
  expect tablet.greetings(1_500ms) == [(choice, 2)]
}

// Runs one tick, with no new beacon.
fn Tablet.wait(edit self, now: Duration) {
  var out = Outbox {}
  @tick(now, edit out)
}

test "a tablet that has no point to try forgets its tries, and scans afresh" {
  var tablet = new_tablet()
  expect tablet.greetings(1s) == [(near, 1)]
  tablet.wait(1_300ms)
  tablet.wait(1_400ms)
  expect tablet.greetings(1_401ms) == [] and tablet.greetings(1_649ms) == []
  expect tablet.greetings(1_650ms) == [(near, 2)]
}

test "a silence that ends during a try doesn't restart the search" {
  var tablet = new_tablet()
  tablet.hear_beacon(750ms, near, -50)
  tablet.wait(1s)
  tablet.wait(1_199ms)
  expect tablet.greetings(1_200ms) == [(far, 2)]
}

test "a tablet that hears no point any more stays quiet" {
  var tablet = connected_tablet(), out = Outbox {}
  tablet.tick(2s, edit out)
  expect out == Outbox { notes: [:lost_point(me, near, 1)] }
}

test "a hello says when each beacon was heard, and leaves out those of a second ago" {
  var tablet = new_tablet(), out = Outbox {}
  tablet.hear_beacon(0s, PointId(2), -30)
  tablet.hear_beacon(1ms, far, -70)
  tablet.hear_beacon(800ms, near, -40)
  tablet.hear_beacon(900ms, near, -50)
  tablet.tick(1s, edit out)
  [:up(_, _, :hello(hello))] = out.messages else panic("it greets one point")
  expect hello.signals == Map.of_pairs([
    (far, Sighting { signal: -70, at: 1ms }),
    (near, Sighting { signal: -50, at: 900ms }),
  ])
}

test "a tablet confirms every packet from its point, and delivers each once" {
  var tablet = connected_tablet()
  first = Packet { number: 0, due_at: 10ms }
  second = Packet { number: 1, due_at: 20ms }
  expect tablet.hear(1s, far, :packet(first)) == Outbox {}
  expect tablet.hear(1s, near, :packet(second))
    == Outbox { messages: [:up(me, near, :receipt(1, 0))] }
  expect tablet.hear(1s, near, :packet(first)).notes
    == [:delivered(me, first), :delivered(me, second)]
  expect tablet.hear(1s, near, :packet(first))
    == Outbox { messages: [:up(me, near, :receipt(0, 2))], notes: [:duplicate(me)] }
}

fn invitation_to(target: PointId, session: Session) -> Downlink {
  estimate = Estimate {
    demand: 1_200,
    source_signal: -50,
    target_signal: -70,
    source_load: 900_000,
    target_load: 0,
  }

  plan = Plan.of(estimate) else panic("the source is far busier")
  :invitation(Invitation { move: MoveId(4), session, target, plan })
}

test "a willing tablet says yes, and greets the new point" {
  var tablet = connected_tablet()
  expect tablet.hear(1s, near, invitation_to(far, 0)) == Outbox {}  // It's for an earlier session.
  expect tablet.hear(1s, near, invitation_to(far, 1)).messages
    == [:up(me, near, :answer(MoveId(4), :yes))]
  expect tablet.greetings(1s) == [(far, 2)]
}

test "after a failed move, a tablet goes back, even if another point is stronger" {
  var tablet = connected_tablet()
  tablet.hear(1s, near, invitation_to(far, 1))
  tablet.hear_beacon(1s, PointId(2), -30)
  expect tablet.greetings(1_199ms) == [(far, 2)]
  expect tablet.greetings(1_200ms) == [(near, 3)]
}

test "after a failed move, a tablet goes back at once, even if it hears no point" {
  var tablet = connected_tablet()
  tablet.hear(1_100ms, near, invitation_to(far, 1))
  tablet.wait(1_300ms)
  expect tablet.link?.point == near and tablet.session == 3
}

test "an unwilling tablet says no, or nothing, and stays" {
  var refusing = connected_tablet(:refuses), ignoring = connected_tablet(:ignores)
  expect refusing.hear(1s, near, invitation_to(far, 1)).messages
    == [:up(me, near, :answer(MoveId(4), :no))]
  expect ignoring.hear(1s, near, invitation_to(far, 1)) == Outbox {}
  expect refusing.connected_point() == near and ignoring.connected_point() == near
}

test "a tablet that hasn't been welcomed takes no invitation" {
  var tablet = new_tablet()
  expect tablet.greetings(1s) == [(near, 1)]
  expect tablet.hear(1s, near, invitation_to(far, 1)) == Outbox {}
}

test "a tablet that has moved starts its next search afresh, with the strongest point" {
  var tablet = connected_tablet()
  tablet.hear(1s, near, invitation_to(far, 1))
  tablet.hear(1s, far, :welcome(2))
  tablet.hear_beacon(1_400ms, PointId(2), -30)
  expect tablet.greetings(1_500ms) == [(PointId(2), 3)]  // It doesn't fall back on `near`.
  expect tablet.greetings(1_700ms) == [(near, 4)]

  tablet.hear(1_700ms, near, :welcome(4))
  tablet.hear_beacon(2_100ms, PointId(2), -30)
  expect tablet.greetings(2_200ms) == [(PointId(2), 5)]  // Its old failure isn't held against it.
  expect tablet.greetings(2_400ms) == [(near, 6)]
  expect tablet.greetings(2_600ms) == [(far, 7)]
}

// Runs one tick, and returns the points that its hello says may hold the queue.
fn Tablet.previous_points(edit self, now: Duration) -> List<PointId> {
  var out = Outbox {}
  @tick(now, edit out)
  [:up(_, _, :hello(hello))] = out.messages else panic("it's time for a hello")
  hello.previous
}

test "a hello names each point that was tried since the last welcome" {
  var tablet = connected_tablet()
  tablet.hear(1s, near, invitation_to(far, 1))
  expect tablet.previous_points(1s) == [near]
  expect tablet.previous_points(1_200ms) == [far]  // It may have heard, and taken the queue.
  tablet.hear(1_200ms, near, :welcome(3))
  expect tablet.previous_points(1_300ms) == []
}
