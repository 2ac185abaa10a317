import ./network { Conditions }
import ./protocol { TabletId }
import ./trial { Trial, event, pupil, school }

test "the journal's counts agree with a separate tally of the same run" (seed: Int) {
  var scenario = Scenario { ..school(List.filled(3, pupil(9_000, [-50, -60])), 2s), seed }
  scenario.conditions = Conditions { radio_loss_percent: 10, wire_loss_percent: 10 }
  scenario.events = [event(1s, :reboot(PointId(1), 1s))]
  journal = Journal.of_run(scenario)
  trial = Trial.run(scenario)

  for id, service in journal.tablets {
    expect service.delivered == trial.delivered[id] and service.due == 1_125
    expect service.point.map(point => Int(point)) == trial.places()[id]
    expect service.duplicates == trial.count(note => note == :duplicate(TabletId(id)))
  }

  expect journal.points.map(usage => usage.airtime_micros) == trial.airtime
  expect journal.handovers.rows.count(row => row.progress is :joining(_) | :joined(_, _))
    == trial.count(note => note is :answered(_, _, _, :yes) | :lost_point(_, _, _))
}

// Packets are due at 10ms, 20ms and so on. The first three take 4ms, 30ms and 25ms.
fn service_at(end: Duration, closes_at: Duration) -> Service {
  lesson = Lesson { demand: 1_200, opens_at: 0s, closes_at }
  var service = Service {}
  for number, at in [14ms, 50ms, 55ms] { service.record_delivery(at, lesson.packet(number)) }
  service.finish(end, lesson)
  service
}

test "the mean and the worst delay cover every packet, and not just the last" {
  service = service_at(1s, closes_at: 30ms)
  expect service.mean_delay_ms() == 19 and service.worst_delay == 30ms
}

test "a packet that's still awaited counts toward the worst delay, but not the mean" {
  expect service_at(69ms, closes_at: 1h).worst_delay == 30ms
  expect service_at(71ms, closes_at: 1h).worst_delay == 31ms
  expect service_at(71ms, closes_at: 1h).mean_delay_ms() == 19
}
