// Compares the points' decisions with a model that sees where every tablet really is. The model
// shares no arithmetic with the program.
import ./airtime { Signal }
import ./scenario { TabletSetup }
import ./tablet { Attitude }
import ./trial { Trial, pupil, school }

table Distance | signal: Signal | packet_micros: Int | is_adequate: Bool {
  near         | -50            | 285                | true
  middle       | -70            | 408                | true
  edge         | -75            | 716                | true
  beyond       | -76            | 716                | false
  far          | -82            | 1_947              | false
}

table Activity | packets_a_second: Int {
  video        | 500
  slides       | 200
  idle         | 0
}

data Pupil { activity: Activity, distances: [Distance; 3], attitude: Attitude }
type Class = List<Pupil> where it.size <= 10

fn Pupil.cost(self, point: Int) -> Int {
  @activity.packets_a_second * @distances[point].packet_micros
}

fn Pupil.setup(self) -> TabletSetup {
  var setup = pupil(@activity.packets_a_second * 12, @distances.map(distance => distance.signal))
  setup.lesson.closes_at = 1h
  setup.attitude = @attitude
  setup
}

// A tablet that's on its way counts toward the point that it's joining.
fn real_loads(class: Class, trial: Trial) -> List<Int> {
  var loads = List.filled(3, 0)
  for id, tablet in trial.simulation.tablets {
    if tablet.link is some(link) { loads[Int(link.point)] += class[id].cost(Int(link.point)) }
  }

  loads
}

// Returns how many invitations there were.
fn check_balancing(class: Class) -> ignorable Int {
  var trial = Trial.new(school(class.map(each => each.setup())))
  var invitations = List.filled(class.size, Set<(Int, Int)>())
  while trial.simulation.now < 8s {
    for message in trial.step().messages {
      :down(source, tablet, :invitation(invitation)) = message else continue
      (mover, from, to) = (class[Int(tablet)], Int(source), Int(invitation.target))
      loads = real_loads(class, trial)
      expect mover.distances[to].is_adequate
      expect max(loads[from] - mover.cost(from), loads[to] + mover.cost(to))
        < max(loads[from], loads[to])
      invitations[Int(tablet)].add((from, Int(invitation.move)))
    }
  }

  loads = real_loads(class, trial)
  for id, each in class {
    from = trial.places()[id] else panic("every tablet is in range")
    if each.attitude != :accepts {
      expect trial.simulation.tablets[id].session == 1
    } else if loads[from] > 500_000 and each.activity != :idle {
      // No move that's worth making is left.
      for to, distance in each.distances {
        expect to == from
          or not distance.is_adequate
          or loads[to] + each.cost(to) + 20_000 > loads[from]
      }
    }

    if each.attitude == :refuses { expect invitations[id].size <= 1 }
  }

  invitations.sum(moves => moves.size)
}

test "every invitation really helps, no helpful move is missed, and refusers stay" (class: Class) {
  set_time_limit(120s)
  check_balancing(class)
}

test "two busy points share an idle one between them" {
  west = Pupil { activity: :video, distances: [:near, :middle, :far], attitude: :accepts }
  east = Pupil { ..west, distances: [:far, :middle, :near] }
  expect check_balancing(List.filled(5, west) + List.filled(5, east)) == 2
}

// The second point is still inviting the fourth tablet when the first point makes its offer.
test "a neighbor doesn't take a tablet that would spoil a move that it has agreed to" {
  willing = Pupil { activity: :video, distances: [:near, :near, :edge], attitude: :accepts }
  check_balancing([
    willing,
    Pupil { ..willing, distances: [:beyond, :beyond, :far] },
    Pupil { ..willing, distances: [:far, :edge, :far], attitude: :ignores },
    Pupil { ..willing, distances: [:far, :near, :middle], attitude: :ignores },
    willing,
  ])
}
