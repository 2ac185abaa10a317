// Whole runs in which tablets walk onto a weak signal, on a clean network.
import ./airtime { Demand, Signal, cost }
import ./journal { Journal }
import ./network { Conditions }
import ./protocol { PointId, TabletId }
import ./scenario { Scenario, TabletSetup }
import ./tablet { Attitude }
import ./trial { Trial, WireMs, event, position, pupil, school, sharing }
import ./trouble { Layout }

// Each tablet joins the first point, and walks to its signals before its lesson opens.
fn walkers(walks: [(Demand, List<Signal?>)], duration: Duration = 4s) -> Scenario {
  var scenario = school([], duration)
  for id, (demand, signals) in walks {
    var setup = pupil(demand, [-50])
    setup.lesson.closes_at = 1h
    scenario.tablets.push(setup)
    scenario.events.push(event(300ms, :walk(TabletId(id), position(signals))))
  }

  scenario
}

// The seventh costs 8.1% where it is, and would take the second point to 8.3%.
test "a weak tablet stays if the busier load wouldn't fall, until the neighbor gets quieter" {
  var scenario = walkers(List.filled(7, (500, [-81, -55])), duration: 3s)
  expect Trial.run(scenario).places().count(place => place == 0) == 1

  scenario.tablets[0].lesson.closes_at = 3s  // This one went first.
  expect Trial.run(Scenario { ..scenario, duration: 5_200ms }).places() == List.filled(7, 1)
}

// The first move would take a point from 243% to 244%, though both could end up at 36%.
test "two classes that swap rooms both stay where they are" {
  here = pupil(500, [-55, -81])
  there = pupil(500, [-81, -55])
  var scenario = school(List.filled(30, here) + List.filled(30, there), duration: 2_500ms)
  scenario.events = List.filled_by(60, id => {
    event(1_050ms, :walk(TabletId(id), if id < 30 { there.position } else { here.position }))
  })

  trial = Trial.run(scenario)
  expect trial.count(note => note is :invited(_, _, _)) == 0
  for id, place in trial.places() { expect place == id / 30 }
}

test "a weak tablet gets no priority over a move that helps more" {
  scenario = walkers([(600, [-80, -50]), (12_000, [-50, -60]), (12_000, [-50])], duration: 650ms)
  expect Trial.run(scenario).places() == [0, 1, 0]
}

test "a weak tablet that won't or can't move is asked again after 10 s, and then a minute" {
  set_time_limit(120s)
  var scenario = walkers([(120, [-80, -55])], duration: 100s)
  scenario.channels = each([], sharing([0, 1]))
  attitude = each(Attitude.all)
  scenario.tablets[0].attitude = attitude
  if edit scenario.events[0].change is :walk(_, place) { place.unheard_by = [PointId(1)] }

  trial = Trial.run(scenario)
  var asked_at = Map<Int, Int>()
  for (at, note) in trial.notes {
    :invited(_, _, invitation) = note else continue
    _ = asked_at.get_or_insert(Int(invitation.move), at.seconds())
  }

  expect asked_at.values() == if attitude == :refuses { [0, 10, 70] } else { [0, 10, 71] }
  expect trial.places() == [0] and trial.delivered == [994]
  expect trial.simulation.tablets[0].session == if attitude == :accepts { 7 } else { 1 }
}

// The first point is at 9.7%, and invites a silent tablet to the third from 504ms to 704ms. The
// second is at 57% from 550ms, and its tablet would take the third past 9.7%.
test "a busy point's move doesn't wait for a weak tablet's that it would spoil" {
  var scenario = walkers([(600, [-80, none, -50])], duration: 700ms)
  scenario.tablets[0].attitude = :ignores
  var busy = pupil(12_000, [none, -50, -60])
  busy.lesson.opens_at = 550ms
  scenario.tablets.grow_by(2, busy)
  expect Trial.run(scenario).places() == [0, 2, 1]
  expect Trial.run(Scenario { ..scenario, duration: 900ms }).places() == [0, 2, 1]
}

type SmallDemand = Int where 0 <= it <= 300
type Faint = Int where -82 <= it <= -64
type QuietClass = List<(SmallDemand, [Faint; 3])> where it.size <= 8

// The class can't load a channel to 50%, and many of its moves gain less than the margin.
test "in a quiet school, just the weak tablets move, once each, until no move would help" (
  class: QuietClass,
  layout: Layout?,
  wire_ms: WireMs,
) {
  set_time_limit(120s)
  walks =
    class.map(((demand, signals)) => (Demand(demand), signals.map(signal => some(Signal(signal)))))
  var scenario = walkers(walks, duration: 9s)
  scenario.channels = layout?.channels() else []
  scenario.conditions = Conditions { wire_delay_ms: wire_ms }
  trial = Trial.run(scenario)
  places = trial.places().map(place => place else panic("every tablet is in range"))
  var loads = List.filled(3, 0)
  for id, (demand, signals) in class {
    for peer in trial.peers[places[id]] { loads[Int(peer)] += cost(demand, signals[places[id]]) }
  }

  for id, (demand, signals) in class {
    was_weak = demand > 0 and signals[0] < -75
    session = trial.simulation.tablets[id].session
    if places[id] != 0 {
      expect was_weak and signals[places[id]] >= -75 and session == 2
      continue
    }

    expect session == 1
    for to in 1..3 {
      if not was_weak or signals[to] < -75 { continue }
      freed = if trial.peers[0].has(PointId(to)) { cost(demand, signals[0]) } else { 0 }
      expect loads[to] - freed + cost(demand, signals[to]) >= loads[0]
    }
  }
}

// The second class loads its point to 143% from 2.5s.
test "an overloaded class is relieved as soon, whether or not weak tablets ignore the same neighbor" {
  set_time_limit(120s)
  weak = TabletSetup { ..pupil(30, [-55]), attitude: :ignores }
  busy = pupil(2_000, [none, -55, -60])
  var scenario = school(List.filled(30, weak) + List.filled(30, busy), duration: 9s)
  for id, edit tablet in scenario.tablets {
    (tablet.lesson.opens_at, tablet.lesson.closes_at) = (if id < 30 { 1s } else { 2_500ms }, 1h)
  }

  walks = List.filled_by(30, id => event(2_050ms, :walk(TabletId(id), position([-77, none, -60]))))
  scenario.events = each([], walks)
  journal = Journal.of_run(scenario)
  expect journal.handovers.rows.last_where(row => row.from == PointId(1))?.at == 4_004ms
  expect journal.tablets[30..].map(service => service.worst_delay).max() == 173ms
}
