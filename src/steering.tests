import ./client { served_load }
import ./protocol { Message, Sighting }

const here = PointId(0)
const there = PointId(1)
const near = TabletId(0)
const distant = TabletId(1)

// `near` costs 28.5% here, and `distant` 56.2%. Either would cost 28.5% there.
fn two_clients() -> Clients {
  client = Client {
    session: 1,
    demand: 12_000,
    signal: -50,
    signals: Map.of_pairs([(there, Sighting { signal: -60, at: 0s })]),
  }

  Map.of_pairs([(near, client), (distant, Client { ..client, signal: -72 })])
}

type Sent = offer(TabletId) | invitation(TabletId, target_load: Load) | cancel

fn summarize(message: Message) -> Sent {
  match message {
    :peer(_, _, :offer(offer)) => :offer(offer.tablet)
    :peer(_, _, :cancel(_)) => :cancel
    :down(_, tablet, :invitation(sent)) => :invitation(tablet, sent.plan.estimate.target_load)
    else => panic("steering sends nothing else")
  }
}

// Ticks a point that has a channel to itself, as has each of its neighbors.
fn Steering.tick_alone(edit self, now: Duration, clients: Clients, edit out: Outbox) {
  if @is_moving() or @wants_a_turn(now) {
    channel_ids = List.filled_by(62, id => ChannelId(id))
    @tick(now, clients, Outlook { served_load: served_load(clients), channel_ids }, edit out)
  }
}

// The tablets last heard the neighbor `signal_age` ago.
fn Steering.sends(
  edit self,
  now: Duration,
  take clients: Clients = two_clients(),
  signal_age: Duration = 0s,
) -> List<Sent> {
  var out = Outbox {}
  for _, edit client in clients { client.signals[there].at = now - signal_age }
  @tick_alone(now, clients, edit out)
  out.messages.map(summarize)
}

// As of 0s, it has offered `distant`, and the neighbor has agreed.
fn agreed() -> Steering {
  var steering = Steering.new(here)
  expect steering.sends(0s) == [:offer(distant)]
  steering.hear_reply(0s, there, Reply { move: MoveId(1), is_accepted: true, load: 7 })
  steering
}

test "the costliest tablet is invited, with the neighbor's own figure, until it answers" {
  var steering = agreed(), out = Outbox {}
  expect steering.sends(0s) == [:invitation(distant, 7)]
  expect steering.sends(19ms) == [] and steering.sends(20ms) == [:invitation(distant, 7)]
  expect steering.sends(39ms) == [] and steering.sends(40ms) == [:invitation(distant, 7)]
  steering.hear_answer(41ms, MoveId(1), :yes, edit out)
  expect steering.sends(300ms) == []
}

test "an invitation is withdrawn if it would no longer help" {
  var steering = agreed(), clients = two_clients()
  if each(true, false) {
    clients[distant].demand = 0
  } else {
    clients[distant].signals[there].signal = -76
  }

  expect steering.sends(0s, clients) == [:cancel]
}

test "a tablet that has got costlier since its offer is offered afresh" {
  var steering = agreed(), clients = two_clients()
  clients[distant].signals[there].signal = -65
  expect steering.sends(0s, clients) == [:cancel]
  expect steering.sends(100ms, clients) == [:offer(distant)]
}

test "a signal that's 300ms old starts no offer, and justifies no invitation" {
  var fresh = Steering.new(here), stale = Steering.new(here)
  expect fresh.sends(1s, signal_age: 299ms) == [:offer(distant)]
  expect stale.sends(1s, signal_age: 300ms) == []

  (fresh, stale) = (agreed(), agreed())
  expect fresh.sends(0s, signal_age: 299ms) == [:invitation(distant, 7)]
  expect fresh.sends(20ms, signal_age: 319ms) == []
  expect stale.sends(0s, signal_age: 300ms) == [:cancel]
}

test "an invitation that stops helping isn't repeated, but silence still counts as a refusal" {
  var steering = agreed(), clients = two_clients()
  expect steering.sends(0s, clients) == [:invitation(distant, 7)]
  clients[distant].demand = 0
  expect steering.sends(20ms, clients) == [] and steering.sends(200ms, clients) == [:cancel]
  expect steering.sends(201ms) == [:offer(near)]
}

test "a neighbor that's full or silent is left alone for a while" {
  var steering = Steering.new(here)
  expect steering.sends(0s) == [:offer(distant)]
  steering.hear_reply(0s, there, Reply { move: MoveId(1), is_accepted: false, load: 900_000 })
  expect steering.sends(1_900ms) == [] and steering.sends(2s) == [:offer(distant)]
  expect steering.sends(2_049ms) == [] and steering.sends(2_050ms) == [:offer(distant)]
  expect steering.sends(2_200ms) == [:cancel]
  expect steering.sends(4_100ms) == [] and steering.sends(4_200ms) == [:offer(distant)]
}

test "a reply from before a reboot doesn't start an invitation" {
  var steering = agreed().after_reboot()
  expect steering.sends(1ms) == [:offer(distant)]
  steering.hear_reply(2ms, there, Reply { move: MoveId(1), is_accepted: true, load: 7 })
  expect steering.sends(2ms) == []
}

test "only the neighbor that was asked can agree" {
  var steering = Steering.new(here)
  expect steering.sends(0s) == [:offer(distant)]
  steering.hear_reply(1ms, PointId(2), Reply { move: MoveId(1), is_accepted: true, load: 7 })
  expect steering.sends(1ms) == []
}

test "after a refusal, silence or a failed move, another tablet is tried, even after a reboot" {
  var steering = agreed(), clients = two_clients(), out = Outbox {}
  expect steering.sends(0s) == [:invitation(distant, 7)]
  answer: Answer? = each(:no, none, :yes)
  if answer is some(given) { steering.hear_answer(1ms, MoveId(1), given, edit out) }
  if answer == :yes { clients[distant].session = 3 }
  expect out.messages.map(summarize)
      + steering.sends(200ms, clients)
      + steering.sends(201ms, clients)
    == [:cancel, :offer(near)]

  var soon = steering.after_reboot(), later = steering.after_reboot()
  expect soon.sends(10s) == [:offer(near)] and later.sends(10_200ms) == [:offer(distant)]
}

test "a point tries again at once only if the reply taught it something" {
  var steering = Steering.new(here)
  expect steering.sends(0s) == [:offer(distant)]
  steering.hear_reply(4ms, there, Reply { move: MoveId(1), is_accepted: false, load: 7 })
  expect steering.sends(4ms) == [:offer(distant)]
  steering.hear_reply(8ms, there, Reply { move: MoveId(2), is_accepted: false, load: 7 })
  expect steering.sends(103ms) == [] and steering.sends(104ms) == [:offer(distant)]
}

test "an answer to another move is ignored" {
  var steering = agreed(), out = Outbox {}
  steering.hear_answer(0s, MoveId(0), :no, edit out)
  expect steering.sends(0s) == [:invitation(distant, 7)]
}

test "a tablet that says yes is forgiven its refusals" {
  var steering = agreed(), out = Outbox {}
  steering.hear_answer(0s, MoveId(1), :no, edit out)
  expect steering.sends(1s, signal_age: 300ms) == []  // With nothing to try, the round ends.
  expect steering.setbacks.refusals.has(distant) and steering.sends(10s) == [:offer(distant)]
  steering.hear_reply(10s, there, Reply { move: MoveId(2), is_accepted: true, load: 7 })
  expect steering.sends(10s) == [:invitation(distant, 7)]
  steering.hear_answer(10s, MoveId(2), :yes, edit out)
  expect steering.setbacks.refusals.is_empty()
}

type NeighborCount = Int where 0 <= it <= 30
type TabletCount = Int where 0 <= it <= 120
type Stubbornness = ignores | refuses | comes_back

// The last tablet is the cheapest, and the last neighbor the faintest, so both are tried last.
fn crowd(now: Duration, last_tablet: Int, last_neighbor: Int, sessions: [Session]) -> Clients {
  var signals = Map<PointId, Sighting>(), clients = Clients()
  for id in 1..=last_neighbor {
    signals[PointId(id)] = Sighting { signal: if id < last_neighbor { -60 } else { -66 }, at: now }
  }

  for id in 0..=last_tablet {
    demand = if id < last_tablet { 12_000 } else { 9_000 }
    clients[TabletId(id)] = Client { session: sessions[id], demand, signal: -72, signals }
  }

  // This one can't move.
  clients[TabletId(-1)] = Client { session: 1, demand: 12_000, signal: -50 }
  clients
}

test "each useless neighbor or tablet delays a move that would work by one try at most" (
  silent: NeighborCount,
  full: NeighborCount,
  stubborn: TabletCount,
  stubbornness: Stubbornness,
) {
  set_time_limit(120s)
  idle = silent + full + 1
  var steering = Steering.new(here), sessions = List.filled(stubborn + 1, Session(1))
  var moves = Set<MoveId>()
  for tenth in 0..10 * (idle + stubborn) {
    now = tenth * 100ms
    var out = Outbox {}, unheard = Outbox {}
    steering.tick_alone(now, crowd(now, stubborn, idle, sessions), edit out)
    for message in out.messages {
      match message {
        :peer(_, to, :offer(offer)) => {
          moves.add(offer.move)
          expect moves.size <= idle + stubborn
          is_accepted = Int(to) == idle
          reply = Reply {
            move: offer.move,
            is_accepted,
            load: if is_accepted { 0 } else { 99_000_000 },
          }

          if Int(to) > silent { steering.hear_reply(now, to, reply) }
        }
        :down(_, tablet, :invitation(_)) if Int(tablet) == stubborn => return
        :down(_, tablet, :invitation(invitation)) => match stubbornness {
          :ignores => {}
          :refuses => steering.hear_answer(now, invitation.move, :no, edit unheard)
          :comes_back => {
            steering.hear_answer(now, invitation.move, :yes, edit unheard)
            sessions[Int(tablet)] += 2
          }
        }
        else => {}
      }
    }
  }

  panic("the willing tablet was never invited")
}
