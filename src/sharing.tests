// Whole runs in which points share a channel.
import ./protocol { PointId }
import ./scenario { Change, Scenario }
import ./trial { Trial, event, pupil, school, sharing }

test "a distant tablet at one point doesn't slow a near one at another" {
  scenario = school([pupil(12_000, [-82]), pupil(12_000, [-82, -50])], duration: 3_020ms)
  trial = Trial.run(Scenario { ..scenario, channels: sharing([0, 1]) })
  expect trial.delivered[1] == 2_500
  expect 900 < trial.delivered[0] < 940  // The rest of 2.5s, at 1,947us a packet.
}

test "while a point is down or off the air, the others have all of the airtime" {
  var scenario = school([pupil(60_000, [-50]), pupil(60_000, [-82, -50])], duration: 2s)
  scenario.tablets[1].position.signals.swap_remove(PointId(0))
  change: Change = each(:reboot(PointId(0), 1h), :unplug(PointId(0), 1h))
  var trial =
    Trial.run(Scenario { ..scenario, channels: sharing([0, 1]), events: [event(1s, change)] })
  before = trial.airtime
  for _ in 0..570 { trial.step() }
  expect trial.airtime == [before[0], before[1] + 2_000 * 285, 0]
}

test "a point that keeps rebooting takes nothing from a slow packet at another" {
  scenario = Scenario { ..school([pupil(12_000, [-82])]), channels: sharing([0, 1]) }
  events = List.filled_by(4_000, ms => event(ms * 1ms, :reboot(PointId(1), 0s)))
  expect Trial.run(Scenario { ..scenario, events }).delivered == Trial.run(scenario).delivered
}
