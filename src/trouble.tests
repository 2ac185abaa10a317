// Schools in which things go wrong, for the tests to generate.
import ./airtime { Signal }
import ./network { Conditions }
import ./protocol { PointId, TabletId }
import ./scenario { Change, ChannelSetup, Scenario, TabletSetup }
import ./tablet { Attitude }
import ./trial { Index, event, in_range, position, pupil, school, sharing }

pub table NetworkQuality | conditions: Conditions {
  poor                   | Conditions { radio_loss_percent: 10, wire_loss_percent: 10, wire_repeat_percent: 10, wire_jitter_ms: 20 }
  dire                   | Conditions { radio_loss_percent: 30, wire_loss_percent: 40, wire_repeat_percent: 50, wire_jitter_ms: 300 }
  slow                   | Conditions { wire_delay_ms: 90, wire_jitter_ms: 1_500, wire_repeat_percent: 30 }
  clean                  | Conditions {}
}

// Which of the three points share a channel.
pub type Layout = first_two | last_two | outer_two | all_three

pub fn Layout.channels(self) -> List<ChannelSetup> {
  match self {
    :first_two => sharing([0, 1])
    :last_two => sharing([2, 1])
    :outer_two => sharing([2, 0])
    :all_three => sharing([0, 1, 2])
  }
}

// Runs the test twice: with a channel for each point, and with this layout.
pub fn Layout.each_way(self) -> List<ChannelSetup> { each([], @channels()) }

pub type Millisecond = Int where 0 <= it <= 2_500
pub type Fault = reboot(Index, Millisecond) | unplug(Index, Millisecond) | walk(Index, [Signal?; 3])
pub type Faults = List<(Millisecond, Fault)> where it.size <= 8

pub data Bystander { signals: [Signal; 3], attitude: Attitude, is_too_quiet: Bool }
pub type Bystanders = List<Bystander> where it.size <= 4

// The first three tablets crowd the first point, so there are always handovers to disturb.
pub fn troubled_school(others: Bystanders, faults: Faults) -> Scenario {
  var scenario = school(List.filled(3, pupil(9_000, [-50, -60, -70])), duration: 6s)
  for other in others {
    setup =
      pupil(2_400, in_range(other.signals), unheard_by: if other.is_too_quiet { [1] } else { [] })
    scenario.tablets.push(TabletSetup { ..setup, attitude: other.attitude })
  }

  for (ms, fault) in faults {
    change: Change = match fault {
      :reboot(point, downtime) => :reboot(PointId(point), downtime * 1ms)
      :unplug(point, downtime) => :unplug(PointId(point), downtime * 1ms)
      :walk(tablet, signals) => {
        scenario.events.push(event(4s, :walk(TabletId(tablet), position([-50, -60, -70]))))
        :walk(TabletId(tablet), position(signals))
      }
    }

    scenario.events.push(event(500ms + ms * 1ms, change))
  }

  scenario
}

// A troubled school on one of the networks above.
pub data BadDay { others: Bystanders, faults: Faults, network: NetworkQuality, seed: Int }

pub fn BadDay.scenario(self, take channels: List<ChannelSetup>) -> Scenario {
  Scenario {
    ..troubled_school(@others, @faults),
    channels,
    conditions: @network.conditions,
    seed: @seed,
  }
}
