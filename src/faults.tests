// Whatever goes wrong, each tablet ends up with one point and its whole lesson.
import ./airtime { Signal }
import ./network { Conditions }
import ./protocol { PointId, TabletId }
import ./scenario { Change, Scenario, TabletSetup }
import ./trial { Index, Trial, event, position, pupil, school }
import ./trouble { BadDay, Faults, Layout, NetworkQuality, troubled_school }

// Every tablet in the scenario has to end up within reach of a point.
fn check_recovery(scenario: Scenario) -> ignorable Trial {
  var trial = Trial.run(scenario)
  lessons = scenario.tablets.map(tablet => Int(tablet.lesson.packets_due(1h)))
  while trial.delivered != lessons and trial.simulation.now < 60s { trial.step() }
  expect trial.delivered == lessons

  for _ in 0..2_000 { trial.step() }  // Time for a point to forget a tablet that left unannounced.
  for id, place in trial.places() {
    expect place is not none
    for point in 0..scenario.points.size {
      expect trial.simulation.point(PointId(point)).clients.has(TabletId(id)) == (place == point)
    }
  }

  trial
}

test "a point may fail at any millisecond of a handover" {
  set_time_limit(120s)

  // The offer leaves at 600ms, and the queue has arrived by 610ms.
  at = each(599..=611) * 1ms
  point = PointId(each(0, 1))
  change: Change = each(:reboot(point, 0s), :reboot(point, 700ms), :unplug(point, 1_500ms))
  var scenario = school([pupil(12_000, [-50, -60]), pupil(12_000, [-50])], duration: 1s)
  for edit tablet in scenario.tablets { tablet.lesson.closes_at = 1s }
  scenario.events = [event(at, change)]
  check_recovery(scenario)
}

test "tablets recover from any mix of faults, with and without shared channels" (
  day: BadDay,
  layout: Layout,
) {
  set_time_limit(120s)
  check_recovery(day.scenario(layout.each_way()))
}

// The first three tablets have light lessons, and walk away from their point as those open.
test "weak tablets on quiet channels recover from any mix of faults" (
  day: BadDay,
  layout: Layout?,
) {
  set_time_limit(120s)
  var scenario = day.scenario(layout?.channels() else [])
  for id in 0..3 {
    scenario.tablets[id].lesson.demand = 600
    scenario.events.push(event(499ms, :walk(TabletId(id), position([-80, -60, -70]))))
  }

  check_recovery(scenario)
}

type Millisecond = Int where 0 <= it <= 20_000

// From this time on, the tablet hears a point that can't hear it.
data Deafness { signal: Signal, from_ms: Millisecond }

// It takes up to 200ms to try each of the three points.
test "however long a tablet has searched, it joins a point soon after that can hear it" (
  points: [Deafness; 3],
  helper: Index,
  wait_ms: Millisecond,
) {
  set_time_limit(120s)
  var scenario = school([pupil(0, [])]), now = 0s
  var signals: [Signal?; 3] = [none; 3]
  for id in [0, 1, 2].sorted_by(id => points[id].from_ms) {
    now = points[id].from_ms * 1ms
    signals[id] = points[id].signal
    scenario.events.push(event(now, :walk(TabletId(0), position(signals, unheard_by: [0, 1, 2]))))
  }

  now += 250ms + wait_ms * 1ms
  unheard_by = [0, 1, 2].filter(id => id != helper)
  scenario.events.push(event(now, :walk(TabletId(0), position(signals, unheard_by))))
  scenario.duration = now + 600ms
  expect Trial.run(scenario).places() == [helper]
}

// There's no promise of recovery here, but the trial checks every packet that does get through.
test "packets stay in order on any network at all" (
  faults: Faults,
  conditions: Conditions,
  seed: Int,
) {
  set_time_limit(120s)
  trial = Trial.run(Scenario { ..troubled_school([], faults), conditions, seed })
  expect trial.delivered.all(count => count <= 1_875)
}

test "a refusing tablet keeps its first session through a bad wire and a neighbor's reboots" (
  seed: Int,
) {
  set_time_limit(120s)
  var stubborn = TabletSetup { ..pupil(12_000, [-50, -60]), attitude: :refuses }
  stubborn.lesson.closes_at = 9s  // Time for several offers, but not for a second invitation.
  var scenario = Scenario { ..school([stubborn, stubborn]), seed }
  scenario.conditions = Conditions { ..NetworkQuality.poor.conditions, radio_loss_percent: 0 }
  scenario.events = [event(610ms, :reboot(PointId(1), 300ms)), event(1s, :reboot(PointId(1), 0s))]
  trial = check_recovery(scenario)
  expect trial.simulation.tablets.all(tablet => tablet.session == 1)
  expect 1 <= trial.count(note => note is :answered(_, _, _, :no)) <= 2
}
