// Watches every message of a trial, and holds the invitations and the airtime to the rules. It
// knows where the tablets really are, and sees no node's state.
import ./airtime { Demand, Signal, cost, packet_micros }
import ./protocol { Invitation, MoveId, Offer, Outbox, PointId, Reply, Session, TabletId }
import ./scenario { Scenario }

data Asking { move: MoveId, at: Duration }

// A point answered a tablet's hello, when the tablet really cost it `load`.
data Welcome { at: Duration, session: Session, signal: Signal, load: Int }

// A neighbor agreed to an offer, and said that its own load was `load`.
data Agreement { at: Duration, source: PointId, neighbor: PointId, offer: Offer, load: Int }

pub type Witness {
  scenario: Scenario,
  sessions: Map<TabletId, Session> = Map(),
  welcomes: Map<(PointId, TabletId), Welcome> = Map(),
  offers: Map<(PointId, MoveId), Offer> = Map(),
  agreements: List<Agreement> = [],
  last_asked: Map<(PointId, TabletId, Session), Asking> = Map(),
}

// The points that share this one's channel, with itself.
pub fn peers_of(scenario: Scenario, point: PointId) -> List<PointId> {
  listed = scenario.channels.first_where(channel => channel.points.has(point)) else return [point]
  listed.points
}

pub fn Witness.new(take scenario: Scenario) -> Witness {
  scenario.events.sort_by(event => event.at)
  Witness { scenario }
}

// Where the scenario has put the tablet at that time.
fn Witness.real_signal(self, at: Duration, tablet: TabletId, point: PointId) -> Signal? {
  var signal = @scenario.tablets[Int(tablet)].position.signals.get(point)
  for event in @scenario.events {
    if event.at <= at and event.change is :walk(walker, position) and walker == tablet {
      signal = position.signals.get(point)
    }
  }

  signal
}

pub fn Witness.watch(edit self, now: Duration, out: Outbox) {
  var noted_airtime = List.filled(@scenario.points.size, 0), real_airtime = copy noted_airtime
  for note in out.notes {
    if note is :rebooted(point) { @see_reboot(now, point) }
    if note is :used_airtime(point, micros) { noted_airtime[Int(point)] += micros }
  }

  for message in out.messages {
    match message {
      :up(tablet, _, :hello(hello)) => @sessions[tablet] = hello.session
      :down(point, tablet, :welcome(session)) => @see_welcome(now, point, tablet, session)
      :down(point, tablet, :packet(_)) =>
        real_airtime[Int(point)] += packet_micros(@welcomes[(point, tablet)].signal)
      :peer(source, _, :offer(offer)) => @offers[(source, offer.move)] = offer
      :peer(neighbor, source, :reply(reply)) => @check_reply(now, neighbor, source, reply)
      :down(from, tablet, :invitation(invitation)) => {
        @check_signals(now, from, tablet, invitation)
        @check_loads(now, from, tablet, invitation)
        @check_not_pestered(now, from, tablet, invitation)
      }
      else => {}
    }
  }

  expect noted_airtime == real_airtime
}

// A point loses its tablets, and can't remember an answer that it was still waiting for.
fn Witness.see_reboot(edit self, now: Duration, point: PointId) {
  @welcomes.retain(((host, _), _) => host != point)
  @last_asked.retain(((asker, _, _), asking) => asker != point or now - asking.at > 200ms)
}

fn Witness.real_demand(self, at: Duration, tablet: TabletId) -> Demand {
  @scenario.tablets[Int(tablet)].lesson.demand_at(at)
}

// The hello was sent a millisecond ago.
fn Witness.see_welcome(
  edit self,
  now: Duration,
  point: PointId,
  tablet: TabletId,
  session: Session,
) {
  signal = @real_signal(now, tablet, point) else panic("a point only hears a tablet in range")
  load = cost(@real_demand(now - 1ms, tablet), signal)
  @welcomes[(point, tablet)] = Welcome { at: now, session, signal, load }
}

// The least and the most that a point's channel may count. It has to count each tablet that one of
// its points heard in the last second, unless that has moved on, and they look for those to forget
// every 20ms. No tablet may count twice.
fn Witness.load_range(self, now: Duration, point: PointId) -> (Int, Int) {
  peers = peers_of(@scenario, point)
  var least = 0, most = Map<TabletId, Int>()
  for (host, tablet), welcome in @welcomes {
    if not peers.has(host) { continue }
    if now - welcome.at < 1s and @sessions[tablet] == welcome.session { least += welcome.load }
    if now - welcome.at < 1_020ms { most[tablet] = max(most.get(tablet) else 0, welcome.load) }
  }

  (least, most.values().sum())
}

// A neighbor's figure is its channel's load, plus at most the tablets that the channel's points
// agreed to in the last second.
fn Witness.check_reply(edit self, now: Duration, neighbor: PointId, source: PointId, reply: Reply) {
  @agreements.retain(agreement => now - agreement.at < 1s)
  offer = @offers[(source, reply.move)]
  peers = peers_of(@scenario, neighbor)
  var reserved = Map<(PointId, MoveId), Int>()
  for earlier in @agreements {
    if peers.has(earlier.source) { continue }  // A move within the channel reserves nothing.
    if not peers.has(earlier.neighbor) or earlier.offer.tablet == offer.tablet { continue }
    estimate = earlier.offer.estimate
    reserved[(earlier.source, earlier.offer.move)] = cost(estimate.demand, estimate.target_signal)
  }

  (least, most) = @load_range(now, neighbor)
  expect least <= reply.load <= most + reserved.values().sum()
  if reply.is_accepted {
    @agreements.push(Agreement { at: now, source, neighbor, offer, load: reply.load })
  }
}

// The loads are that of the source's channel, and the one that the target gave when it agreed to
// this tablet. The tablet fits in the room that was agreed.
fn Witness.check_loads(
  self,
  now: Duration,
  from: PointId,
  tablet: TabletId,
  invitation: Invitation,
) {
  estimate = invitation.plan.estimate
  expect estimate.demand == @real_demand(@welcomes[(from, tablet)].at - 1ms, tablet)

  (least, most) = @load_range(now, from)
  expect least <= estimate.source_load <= most

  needed = cost(estimate.demand, estimate.target_signal)
  is_within_channel = peers_of(@scenario, from).has(invitation.target)
  expect estimate.is_within_channel == is_within_channel
  if is_within_channel {
    expect needed < cost(estimate.demand, estimate.source_signal)
  } else {
    expect estimate.target_load + needed <= 1_000_000
  }

  expect @agreements.any(agreed => {
    (agreed.source, agreed.offer.move, agreed.offer.tablet) == (from, invitation.move, tablet)
      and agreed.neighbor == invitation.target
      and (is_within_channel or agreed.load == estimate.target_load)
      and now - agreed.at < 400ms
      and needed <= cost(agreed.offer.estimate.demand, agreed.offer.estimate.target_signal)
  })
}

// The tablet really had both of the estimate's signals in the last 300ms.
fn Witness.check_signals(
  self,
  now: Duration,
  from: PointId,
  tablet: TabletId,
  invitation: Invitation,
) {
  estimate = invitation.plan.estimate
  lately = List.filled_by(300, age => now - age * 1ms)
  expect estimate.target_signal >= -75 and invitation.target != from
  expect lately.any(at => @real_signal(at, tablet, invitation.target) == estimate.target_signal)
  expect lately.any(at => @real_signal(at, tablet, from) == estimate.source_signal)
}

// A tablet that says yes starts a new session. So one that's asked twice in a session didn't.
fn Witness.check_not_pestered(
  edit self,
  now: Duration,
  from: PointId,
  tablet: TabletId,
  invitation: Invitation,
) {
  key = (from, tablet, invitation.session)
  if @last_asked.get(key) is some(last) {
    if last.move == invitation.move {
      expect now - last.at < 200ms
      return
    }

    expect now - last.at >= 10s
  }

  @last_asked[key] = Asking { move: invitation.move, at: now }
}
