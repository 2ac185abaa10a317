// On a wire of up to 100ms that loses nothing, a tablet gets every packet that there's airtime for.
import ./airtime { Signal, packet_micros }
import ./network { Conditions, Percent }
import ./scenario { Scenario, TabletSetup }
import ./trial { Index, Trial, pupil, school, sharing }

type CrossingMs = Int where 0 <= it <= 100

// Each message takes anything between the two times.
data Wire { times_ms: [CrossingMs; 2], repeat_percent: Percent }

fn Wire.slowest_ms(self) -> Int { max(@times_ms[0], @times_ms[1]) }

fn Wire.conditions(self) -> Conditions {
  fastest_ms = min(@times_ms[0], @times_ms[1])
  Conditions {
    wire_delay_ms: fastest_ms,
    wire_jitter_ms: @slowest_ms() - fastest_ms,
    wire_repeat_percent: @repeat_percent,
  }
}

type Mbps = Int where 1 <= it <= 60  // The best signal carries 42.
data Download { mbps: Mbps, signal: Signal }
type Class = List<Download> where 1 <= it.size <= 4

// It hears just that point. Its lesson opens at 500ms, and stays open.
fn Download.setup(self, point: Index = 0) -> TabletSetup {
  var signals: [Signal?; 3] = [none; 3]
  signals[point] = @signal
  var setup = pupil(@mbps * 1_000, signals)
  setup.lesson.closes_at = 1h
  setup
}

// The microseconds that each tablet is owed in a second. The tablets share them equally, and what
// one doesn't need goes to the others.
fn fair_shares(class: Class) -> List<Int> {
  needs = class.map(each => each.mbps * 1_000 * packet_micros(each.signal) / 12)
  var shares = List.filled(class.size, 0), left = 1_000_000
  for served, id in List.filled_by(class.size, id => id).sorted_by(id => needs[id]) {
    shares[id] = min(needs[id], left / (class.size - served))
    left -= shares[id]
  }

  shares
}

data Sitting { class: Class, wire: Wire, seed: Int }

// Two seconds of lesson have had time to cross the wire, and 10ms to wait for airtime.
// With `points`, the tablets are spread over three points that share a channel.
fn check_fair_shares(sitting: Sitting, points: [Index; 4]? = none) {
  Sitting { class, wire, seed } = sitting
  var scenario = school([], duration: 2_510ms + wire.slowest_ms() * 1ms)
  if points is not none { scenario.channels = sharing([0, 1, 2]) }
  for id, download in class {
    scenario.tablets.push(download.setup(if points is some(chosen) { chosen[id] } else { 0 }))
  }

  trial = Trial.run(Scenario { ..scenario, conditions: wire.conditions(), seed })
  for id, share in fair_shares(class) {
    expect trial.delivered[id] >= 2 * share / packet_micros(class[id].signal)
  }
}

// These two stay apart, since as one test they'd get half as many draws.
test "each tablet gets all the packets that fit in its share of the airtime" (sitting: Sitting) {
  set_time_limit(120s)
  check_fair_shares(sitting)
}

test "each tablet gets its share of a channel's airtime, whichever point it's on" (
  sitting: Sitting,
  points: [Index; 4],
) {
  set_time_limit(120s)
  check_fair_shares(sitting, points)
}

test "one tablet can use all of the airtime, at every delay" {
  set_time_limit(120s)
  delay_ms = each(0..=100)
  wire = Wire { times_ms: [delay_ms, delay_ms], repeat_percent: 0 }
  check_fair_shares(Sitting { class: [Download { mbps: 60, signal: -50 }], wire, seed: 1 })
}

type Loss = Int where 0 <= it <= 30

test "while a lost frame is sent again, the packets behind it keep the channel busy" (
  wire: Wire,
  radio_loss_percent: Loss,
  seed: Int,
) {
  set_time_limit(120s)
  conditions = Conditions { ..wire.conditions(), radio_loss_percent }
  scenario = school([Download { mbps: 60, signal: -50 }.setup()], duration: 1_500ms)
  var trial = Trial.run(Scenario { ..scenario, conditions, seed })
  used_before = trial.airtime[0]
  for _ in 0..1_000 { trial.step() }
  expect trial.airtime[0] - used_before > 1_000_000 - 285
}

// Each of the two needs 71% of a point's airtime.
test "tablets catch up after a handover, and have their whole lessons as these close" (
  wire: Wire,
  seed: Int,
) {
  set_time_limit(120s)
  scenario =
    school(List.filled(2, pupil(30_000, [-50, -60])), duration: 3_010ms + wire.slowest_ms() * 1ms)

  trial = Trial.run(Scenario { ..scenario, conditions: wire.conditions(), seed })
  expect trial.places() == [1, 0] and trial.delivered == [6_250, 6_250]
}
