// Whole runs in which tablets have to find a point for themselves, on a clean network.
import ./airtime { Signal }
import ./network { Position }
import ./protocol { PointId, TabletId }
import ./scenario { Change, Event, Scenario, TabletSetup }
import ./trial { Lag, Trial, event, position, pupil, school }

fn power_cut(at: Duration, downtime: Duration) -> List<Event> {
  List.filled_by(3, id => event(at, :reboot(PointId(id), downtime)))
}

// Each class also hears the other two rooms, though only just.
test "three classes go home after a power cut, and miss nothing" {
  set_time_limit(120s)
  downtime = each(500ms, 2s, 10s)
  tablets = List.filled(30, pupil(500, [-55, -80, -82]))
    + List.filled(30, pupil(500, [-82, -55, -80]))
    + List.filled(30, pupil(500, [-80, -82, -55]))
  trial = Trial.run(Scenario { ..school(tablets, 3s + downtime), events: power_cut(2s, downtime) })
  for id, place in trial.places() { expect place == id / 30 }
  expect trial.delivered == List.filled(90, 104)
}

const point_count = 5

// How a tablet hears each point, if it does.
data Reception { signal: Signal, is_unheard: Bool }
type Place = [Reception?; point_count]
type Places = List<Place> where 1 <= it.size <= 4

// Each point starts this late, so their beacons come at different times.
type Lags = [Lag; point_count]
type Millisecond = Int where 0 <= it <= 3_000

fn position_at(place: Place) -> Position {
  unheard_by = List.filled_by(point_count, id => id).filter(id => place[id]?.is_unheard == true)
  position(place.map(path => path?.signal), unheard_by)
}

fn school_at(places: [Place], lags: Lags) -> Scenario {
  Scenario {
    ..school(places.map(place => TabletSetup { ..pupil(1_200, []), position: position_at(place) })),
    points: List.filled_by(point_count, id => "p{id}"),
    events: List.filled_by(point_count, id => event(0s, :reboot(PointId(id), lags[id] * 1ms))),
  }
}

// The first point that the tablet joins from `since` on is the strongest that can hear it.
fn check_choice(trial: Trial, tablet: TabletId, since: Duration, place: Place) {
  joined = trial.notes.filter_map(((at, note)) => {
    :connected(joiner, point) = note else return none
    if joiner == tablet and at >= since { place[Int(point)]?.signal } else { none }
  })

  usable = place.filter_map(path => if path?.is_unheard == false { path?.signal } else { none })
  expect joined.first() == usable.max()
}

// An unplugged point stays on the air for 1s. Half of the cuts end about when the tablets give up.
test "a tablet that loses its point as all fail and return together joins the strongest that hears it" (
  places: Places,
  lags: Lags,
  is_steering: Bool,
  is_power_cut: Bool,
  is_brief: Bool,
  cut_ms: Millisecond,
  for_ms: Millisecond,
) {
  set_time_limit(120s)
  cut_at = cut_ms * 1ms
  silence = if is_brief { 380ms + for_ms % 200 * 1ms } else { for_ms * 1ms }
  var scenario = Scenario { ..school_at(places, lags), is_steering }
  scenario.duration = cut_at + silence + 2_500ms
  for id in 0..point_count {
    point = PointId(id)
    change: Change = if is_power_cut {
      :reboot(point, silence)
    } else {
      :unplug(point, 1s + silence)
    }

    scenario.events.push(event(cut_at, change))
  }

  trial = Trial.run(scenario)
  for (at, note) in trial.notes {
    if note is :lost_point(tablet, _, _) { check_choice(trial, tablet, at, places[Int(tablet)]) }
  }
}

// It takes a tablet up to 500ms to notice that it has left.
test "a tablet that walks into range joins the strongest point that hears it, wherever it was before" (
  before: Place,
  after: Place,
  lags: Lags,
  leaves_ms: Millisecond,
  away_ms: Millisecond,
) {
  set_time_limit(120s)
  arrives_at = (leaves_ms + 500 + away_ms) * 1ms
  var scenario = Scenario { ..school_at([before], lags), is_steering: false }
  scenario.duration = arrives_at + 1_200ms
  scenario.events.append([
    event(leaves_ms * 1ms, :walk(TabletId(0), position([]))),
    event(arrives_at, :walk(TabletId(0), position_at(after))),
  ])

  check_choice(Trial.run(scenario), TabletId(0), arrives_at, after)
}
