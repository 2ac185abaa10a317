// A point that has no wire can't serve a tablet, so it mustn't hold on to one.
import ./airtime { Signal }
import ./protocol { PointId }
import ./scenario { Change, Scenario, TabletSetup }
import ./tablet { Attitude }
import ./trial { Trial, event, in_range, pupil, school }

const troubled = PointId(0)

data Classmate { signals: [Signal; 3], attitude: Attitude }
type Classmates = List<Classmate> where it.size <= 4
type Millisecond = Int where 0 <= it <= 2_500

// The first two tablets crowd the first point, so the wire may go in the middle of a handover.
test "within 2s of losing its wire, a point has lost its tablets to others, and they miss nothing" (
  others: Classmates,
  is_steering: Bool,
  unplugged_ms: Millisecond,
) {
  set_time_limit(120s)
  tablets = List.filled(2, pupil(12_000, [-50, -60, -64])) + others.map(other => TabletSetup {
    ..pupil(600, in_range(other.signals)),
    attitude: other.attitude,
  })

  unplugged_at = unplugged_ms * 1ms
  events = [event(unplugged_at, :unplug(troubled, 1h))]
  var trial = Trial.run(Scenario { ..school(tablets, unplugged_at + 2s), is_steering, events })
  for tablet in trial.simulation.tablets {
    // One that has found a point may already be on its way to the other.
    link = tablet.link else panic("every tablet is in range")
    expect (link.is_connected or link.fallback is not none) and link.point != troubled
    expect link.fallback != troubled
  }

  while trial.simulation.now < 8s { trial.step() }
  expect trial.delivered == [2_500, 2_500] + List.filled(others.size, 125)
}

// Times are near the half seconds, so that troubles often touch, overlap or just miss each other.
type Halves = Int where 0 <= it <= 4
type Nudge = Int where 0 <= it <= 1
data Span { halves: Halves, nudge: Nudge }
data Trouble { is_reboot: Bool, start: Span, length: Span }
type Troubles = List<Trouble> where it.size <= 5

fn Span.ms(self) -> Int { @halves * 500 + @nudge }
fn Trouble.end_ms(self) -> Int { @start.ms() + @length.ms() }
fn Trouble.covers(self, ms: Int) -> Bool { @start.ms() <= ms < @end_ms() }

fn Trouble.change(self) -> Change {
  downtime = @length.ms() * 1ms
  if @is_reboot { :reboot(troubled, downtime) } else { :unplug(troubled, downtime) }
}

fn is_on_air(troubles: Troubles, ms: Int) -> Bool {
  if troubles.any(each => each.is_reboot and each.covers(ms)) { return false }

  // Go back through the outage, if there is one, until it has lasted a second or the point starts.
  var since = ms
  while troubles.any(each => not each.is_reboot and each.covers(since)) {
    has_just_started = since == 0 or troubles.any(each => each.is_reboot and each.end_ms() == since)
    if has_just_started or ms - since == 1_000 { return false }
    since -= 1
  }

  true
}

// Runs a point whose one tablet has nowhere else to go, and checks its radio at each millisecond.
fn check_radio(troubles: Troubles) {
  events = troubles.map(each => event(each.start.ms() * 1ms, each.change()))
  var trial = Trial.new(Scenario { ..school([pupil(12_000, [-50])]), events })
  var was_greeted = false, beacon_due_ms = 0
  for ms in 0..4_500 {
    messages = trial.step().messages
    if is_on_air(troubles, ms) {
      if messages.has(:beacon(troubled)) { beacon_due_ms = ms + 100 }
      expect ms < beacon_due_ms
      expect messages.any(message => message is :down(_, _, :welcome(_))) == was_greeted
    } else {
      expect not messages.has(:beacon(troubled))
      expect not messages.any(message => message is :down(_, _, _))
      expect trial.simulation.point(PointId(0)).clients
        .all((_, client) => client.heard_at < ms * 1ms)
    }

    was_greeted = messages.any(message => message is :up(_, _, :hello(_)))
  }

  expect trial.count(note => note is :rebooted(_)) == troubles.count(each => each.is_reboot)
}

test "a point is off the air just while it's down, or its wire has been out for 1s or since it started" (
  troubles: Troubles,
) {
  set_time_limit(120s)
  check_radio(troubles)
}

test "a reboot may end just before, as, or just after the wire goes" {
  start = Span { halves: 2, nudge: each(0, 1) }
  check_radio([
    Trouble { is_reboot: false, start, length: Span { halves: 1, nudge: 0 } },
    Trouble {
      is_reboot: true,
      start: Span { halves: 2, nudge: each(0, 1) },
      length: Span { halves: 0, nudge: 0 },
    },
  ])
}

test "a point that was off the air still leaves alone a tablet that refused" {
  var stubborn = TabletSetup { ..pupil(12_000, [-50, -60]), attitude: :refuses }
  stubborn.lesson.closes_at = 1h
  var scenario = school([stubborn, stubborn], duration: 9s)
  scenario.events = [event(1s, :unplug(troubled, 3s)), event(1s, :unplug(PointId(1), 4s))]
  trial = Trial.run(scenario)
  expect trial.count(note => note is :lost_point(_, _, _)) == 2 and trial.places() == [0, 0]
  expect trial.count(note => note is :answered(_, _, _, :no)) == 2
}
