// Compares the points' decisions with a model that sees where every tablet really is. The model
// shares no arithmetic with the program.
import ./airtime { Signal }
import ./protocol { Invitation, Message, MoveId, Offer, PointId, TabletId }
import ./scenario { Change, ChannelSetup, Scenario, TabletSetup }
import ./tablet { Attitude }
import ./trial { Index, Trial, event, position, pupil, school }
import ./trouble { Layout }

table Distance | signal: Signal | packet_micros: Int | is_adequate: Bool {
  near         | -50            | 285                | true
  middle       | -70            | 408                | true
  edge         | -75            | 716                | true
  beyond       | -76            | 716                | false
  far          | -82            | 1_947              | false
}

table Activity | packets_a_second: Int {
  video        | 500
  slides       | 200
  idle         | 0
}

data ModelTablet { activity: Activity, distances: [Distance; 3], attitude: Attitude }
type Class = List<ModelTablet> where it.size <= 10

fn ModelTablet.cost(self, point: Int) -> Int {
  @activity.packets_a_second * @distances[point].packet_micros
}

fn ModelTablet.is_weak(self, point: Int) -> Bool {
  @activity != :idle and not @distances[point].is_adequate
}

fn ModelTablet.setup(self) -> TabletSetup {
  var setup = pupil(@activity.packets_a_second * 12, @distances.map(distance => distance.signal))
  setup.lesson.closes_at = 1h
  setup.attitude = @attitude
  setup
}

fn shares_channel(trial: Trial, point: Int, other: Int) -> Bool {
  trial.peers[point].has(PointId(other))
}

// The load of each point's channel. A tablet that's on its way counts toward the point that it's
// joining.
fn real_loads(class: Class, trial: Trial, except: Set<TabletId> = Set()) -> List<Int> {
  var loads = List.filled(3, 0)
  for id, tablet in trial.simulation.tablets {
    if except.has(TabletId(id)) { continue }
    link = tablet.link else continue
    for peer in trial.peers[Int(link.point)] { loads[Int(peer)] += class[id].cost(Int(link.point)) }
  }

  loads
}

data Agreement { source: PointId, host: PointId, offer: Offer }

fn Agreement.is_from_busy_channel(self) -> Bool { @offer.estimate.source_load > 500_000 }

// The offers on the wire, and those that were agreed to, in order.
data Talks { offers: Map<(PointId, MoveId), Offer> = Map(), agreements: List<Agreement> = [] }

fn Talks.overhear(edit self, message: Message) {
  if message is :peer(source, _, :offer(offer)) { @offers[(source, offer.move)] = offer }
  if message is :peer(host, source, :reply(reply)) and reply.is_accepted {
    @agreements.push(Agreement { source, host, offer: @offers[(source, reply.move)] })
  }
}

// If the invitation is from a quiet channel, these are the tablets of other, busy channels that its
// target's channel agreed to later, and that have got there first.
fn Talks.overtakers(self, trial: Trial, source: PointId, invitation: Invitation) -> Set<TabletId> {
  own = @agreements.find_last_where(
    agreed => (agreed.source, agreed.offer.move) == (source, invitation.move)
  ) else panic("every invitation was agreed to")

  var overtakers = Set<TabletId>()
  if @agreements[own].is_from_busy_channel() { return overtakers }
  hosts = trial.peers[Int(invitation.target)]
  for later in @agreements[own + 1..] {
    is_guest = hosts.has(later.host) and not hosts.has(later.source)
    has_arrived = trial.simulation.tablets[Int(later.offer.tablet)].link?.point == later.host
    if later.is_from_busy_channel() and is_guest and has_arrived {
      overtakers.add(later.offer.tablet)
    }
  }

  overtakers
}

fn check_move_helps(
  class: Class,
  trial: Trial,
  talks: Talks,
  source: PointId,
  tablet: TabletId,
  invitation: Invitation,
) {
  (from, to) = (Int(source), Int(invitation.target))
  (mover, loads) = (class[Int(tablet)], real_loads(class, trial))
  expect mover.distances[to].is_adequate
  expect loads[from] > 500_000 or mover.is_weak(from)
  if shares_channel(trial, from, to) {
    expect mover.cost(to) < mover.cost(from)
    return
  }

  expect loads[to] + mover.cost(to) <= 1_000_000

  // A quiet channel's invitation stands if it's overtaken, so long as it would have helped
  // otherwise.
  target_load = real_loads(class, trial, except: talks.overtakers(trial, source, invitation))[to]
  expect max(loads[from] - mover.cost(from), target_load + mover.cost(to))
    < max(loads[from], target_load)
}

fn check_no_helpful_move_is_left(class: Class, trial: Trial) {
  loads = real_loads(class, trial)
  for id, each in class {
    from = trial.places()[id] else panic("every tablet is in range")
    if each.attitude != :accepts or each.activity == :idle { continue }
    if loads[from] <= 500_000 and not each.is_weak(from) { continue }
    least_fall = if each.is_weak(from) { 1 } else { 20_000 }
    for to, distance in each.distances {
      if not distance.is_adequate { continue }
      if shares_channel(trial, from, to) {
        expect each.cost(to) >= each.cost(from)
      } else {
        expect loads[to] + each.cost(to) + least_fall > loads[from]
          or loads[to] + each.cost(to) > 1_000_000
      }
    }
  }
}

fn school_of(class: Class, take channels: List<ChannelSetup> = []) -> Scenario {
  Scenario { ..school(class.map(each => each.setup())), channels }
}

fn check_balancing(class: Class, channels: List<ChannelSetup> = []) -> ignorable Int {
  check_run(class, school_of(class, channels))
}

// Returns how many invitations there were.
fn check_run(class: Class, scenario: Scenario) -> ignorable Int {
  var trial = Trial.new(scenario), talks = Talks {}
  var invitations = List.filled(class.size, Set<(Int, Int)>())
  while trial.simulation.now < 8s {
    for message in trial.step().messages {
      talks.overhear(message)
      :down(source, tablet, :invitation(invitation)) = message else continue
      check_move_helps(class, trial, talks, source, tablet, invitation)
      invitations[Int(tablet)].add((Int(source), Int(invitation.move)))
    }
  }

  check_no_helpful_move_is_left(class, trial)
  for id, each in class {
    if each.attitude != :accepts { expect trial.simulation.tablets[id].session == 1 }
    if each.attitude == :refuses { expect invitations[id].size <= 1 }
  }

  invitations.sum(moves => moves.size)
}

test "every invitation really helps, no helpful move is missed, and refusers stay, with and without shared channels" (
  class: Class,
  layout: Layout,
) {
  set_time_limit(120s)
  check_balancing(class, layout.each_way())
}

// The first point starts at 143%, and the second at 86%.
test "invitations cost no tablet over 2% of its lesson" (others: Class) {
  set_time_limit(120s)
  crowded = ModelTablet { activity: :video, distances: [:near, :edge, :far], attitude: :accepts }
  next_door = ModelTablet { ..crowded, distances: [:far, :near, :far] }
  class = List.filled(10, crowded) + List.filled(6, next_door) + others
  scenario = school(class.map(each => each.setup()))
  steered = Trial.run(scenario)
  left_alone = Trial.run(Scenario { ..scenario, is_steering: false })
  for id, setup in scenario.tablets {
    loss = left_alone.delivered[id] - steered.delivered[id]
    expect loss * 50 <= setup.lesson.packets_due(scenario.duration)
  }
}

test "two busy points share an idle one between them" {
  west = ModelTablet { activity: :video, distances: [:near, :middle, :far], attitude: :accepts }
  east = ModelTablet { ..west, distances: [:far, :middle, :near] }
  expect check_balancing(List.filled(5, west) + List.filled(5, east)) == 2
}

// The second point is still inviting the fourth tablet when the first point makes its offer.
test "a neighbor doesn't take a tablet that would spoil a move that it has agreed to" {
  willing = ModelTablet { activity: :video, distances: [:near, :near, :edge], attitude: :accepts }
  check_balancing([
    willing,
    ModelTablet { ..willing, distances: [:beyond, :beyond, :far] },
    ModelTablet { ..willing, distances: [:far, :edge, :far], attitude: :ignores },
    ModelTablet { ..willing, distances: [:far, :near, :middle], attitude: :ignores },
    willing,
  ])
}

// The first point is at 14%, and invites its silent tablet to the third from 504ms to 704ms. The
// second is at 57% from 550ms, and its tablet takes the third to 36% in the meantime.
test "a quiet channel's invitation may stand after a busy channel's tablet got there first" {
  weak = ModelTablet { activity: :slides, distances: [:beyond, :far, :near], attitude: :ignores }
  busy = ModelTablet { activity: :video, distances: [:far, :near, :edge], attitude: :accepts }
  class = [weak] + List.filled(4, busy)
  var scenario = school_of(class)
  scenario.events = [event(300ms, :walk(TabletId(0), scenario.tablets[0].position))]
  scenario.tablets[0].position = position([-50])
  for edit tablet in scenario.tablets[1..] { tablet.lesson.opens_at = 550ms }
  expect check_run(class, scenario) == 2
}

type Millisecond = Int where 0 <= it <= 2_000
type Upset = walk(Index, [Distance; 3]) | reboot(Index, Millisecond) | unplug(Index, Millisecond)
type Upsets = List<(Millisecond, Upset)> where it.size <= 5
type Others = List<ModelTablet> where it.size <= 3

// The real loads can only be held against the points once the news of an upset has had time to
// spread. A hello brings a walk within 200ms, and a neighbor's reply is then used for 200ms. After
// a fault, a tablet may take a second to find a point, and the old one counts it for a second more.
fn Upset.settling_time(self) -> Duration {
  match self {
    :walk(_, _) => 400ms
    :reboot(_, downtime) | :unplug(_, downtime) => downtime * 1ms + 2s
  }
}

fn Upset.change(self) -> Change {
  match self {
    :walk(id, distances) =>
      :walk(TabletId(id), position(distances.map(distance => distance.signal)))
    :reboot(point, downtime) => :reboot(PointId(point), downtime * 1ms)
    :unplug(point, downtime) => :unplug(PointId(point), downtime * 1ms)
  }
}

// Returns where each tablet ends up. The upsets' times count from 1s, when the class has settled.
fn check_rebalancing(
  take class: Class,
  upsets: Upsets,
  channels: List<ChannelSetup> = [],
) -> ignorable List<Int?> {
  var scenario = school_of(class, channels), settled_at = 0s
  scenario.events = upsets.map(((ms, upset)) => event(1s + ms * 1ms, upset.change()))
  var trial = Trial.new(scenario), talks = Talks {}
  while trial.simulation.now < 18s {  // This outlasts the pause that a failed move earns.
    now = trial.simulation.now
    for (ms, upset) in upsets {
      if 1s + ms * 1ms != now { continue }
      settled_at = max(settled_at, now + upset.settling_time())
      if upset is :walk(id, distances) { class[id].distances = distances }
    }

    for message in trial.step().messages {
      talks.overhear(message)
      if now >= settled_at and message is :down(source, tablet, :invitation(invitation)) {
        check_move_helps(class, trial, talks, source, tablet, invitation)
      }
    }
  }

  check_no_helpful_move_is_left(class, trial)
  trial.places()
}

// Three of these load the first point to 43%, so it takes little to make it look for a neighbor.
const walker = ModelTablet {
  activity: :video,
  distances: [:near, :middle, :beyond],
  attitude: :accepts,
}

// So no upset at one point stops the moves of its channel for good.
test "after walks, reboots and unplugged wires, invitations still help, and none is missed" (
  others: Others,
  upsets: Upsets,
  layout: Layout,
) {
  set_time_limit(120s)
  check_rebalancing(List.filled(3, walker) + others, upsets, layout.each_way())
}

test "a tablet that walks away from its point costs more, and goes to the neighbor that it now hears best" {
  class = List.filled(3, walker)
  expect check_rebalancing(class, []) == [0, 0, 0]
  expect check_rebalancing(class, [(0, :walk(1, [:far, :middle, :beyond]))]) == [0, 1, 0]
  expect check_rebalancing(class, [(0, :walk(1, [:far, :beyond, :middle]))]) == [0, 2, 0]
  expect check_rebalancing(class, [(0, :walk(1, [:far, :beyond, :beyond]))]) == [1, 0, 1]
}
