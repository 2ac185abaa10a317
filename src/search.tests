// Whole runs in which tablets have to find a point for themselves, on a clean network.
import ./protocol { PointId }
import ./scenario { Event, Scenario }
import ./trial { Trial, event, pupil, school }

fn power_cut(at: Duration, downtime: Duration) -> List<Event> {
  List.filled_by(3, id => event(at, :reboot(PointId(id), downtime)))
}

test "three classes go home after a power cut, and miss nothing" {
  set_time_limit(120s)
  downtime = each(500ms, 2s, 10s)
  tablets = List.filled(30, pupil(500, [-55, -80, -82]))
    + List.filled(30, pupil(500, [-82, -55, -80]))
    + List.filled(30, pupil(500, [-80, -82, -55]))
  trial = Trial.run(Scenario { ..school(tablets, 3s + downtime), events: power_cut(2s, downtime) })
  for id, place in trial.places() { expect place == id / 30 }
  expect trial.delivered == List.filled(90, 104)
}
