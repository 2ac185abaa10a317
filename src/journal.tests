import ./network { Conditions }
import ./protocol { TabletId }
import ./trial { Trial, event, pupil, school }

test "the journal's counts agree with a separate tally of the same run" (seed: Int) {
  var scenario = Scenario { ..school(List.filled(3, pupil(9_000, [-50, -60])), 2s), seed }
  scenario.conditions = Conditions { radio_loss_percent: 10, wire_loss_percent: 10 }
  scenario.events = [event(1s, :reboot(PointId(1), 1s))]
  journal = Journal.of_run(scenario)
  trial = Trial.run(scenario)

  for id, service in journal.tablets {
    expect service.delivered == trial.delivered[id] and service.due == 1_125
    expect service.point.map(point => Int(point)) == trial.places()[id]
    expect service.duplicates == trial.count(note => note == :duplicate(TabletId(id)))
  }

  expect journal.points.map(usage => usage.airtime_micros) == trial.airtime
  expect journal.handovers.rows.count(row => row.progress is :joining(_) | :joined(_, _))
    == trial.count(note => note is :answered(_, _, _, :yes) | :lost_point(_, _))
}
