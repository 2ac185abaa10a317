import ./journal { Journal }
import ./scenario { Event, Scenario, TabletSetup }
import ./trial { event, pupil, school }

const mover = pupil(12_000, [-50, -60, -80])

// The first point has this tablet, and another that can't move. It invites this one at 604ms.
fn handovers(tablet: TabletSetup, take events: List<Event> = []) -> List<Handover> {
  scenario = Scenario { ..school([tablet, pupil(12_000, [-50])]), events }
  Journal.of_run(scenario).handovers.rows.filter(row => row.tablet == TabletId(0))
}

fn outcomes(tablet: TabletSetup, take events: List<Event> = []) -> List<Outcome> {
  handovers(tablet, events).map(row => row.outcome())
}

test "a move is one row, with its time and the packets that followed the tablet" {
  [row] = handovers(mover) else panic("there's one move")
  expect row.at == 604ms and row.progress == :joined(PointId(1), 2ms) and row.forwarded > 0
}

test "refusals and silence are told apart, and repeats share a row" {
  expect outcomes(TabletSetup { ..mover, attitude: :refuses }) == [:refused]
  expect outcomes(TabletSetup { ..mover, attitude: :ignores }) == [:unanswered]
}

test "a reboot in the middle of a move is reported as the tablet saw it" {
  source_down = event(605ms, :reboot(PointId(0), 1h))
  target_down = event(605ms, :reboot(PointId(1), 1h))
  spare_down = event(605ms, :reboot(PointId(2), 1h))
  expect outcomes(mover, [source_down]) == [:moved]
  expect outcomes(mover, [target_down]) == [:went_back]
  expect outcomes(mover, [source_down, target_down]) == [:went_elsewhere]
  expect outcomes(mover, [source_down, target_down, spare_down]) == [:searching]
  expect outcomes(mover, [event(2_500ms, :reboot(PointId(1), 1h))]) == [:moved, :reconnected]
}
