// The rules that an access point follows.
part overhearing

import ./airtime { Load, Signal, cost }
import ./client { Client, Clients, known_load, sum_of_known_costs, sum_of_served_costs }
import ./inbox { Packet }
import ./protocol { Hello, Outbox, PointId, Reply, Session, Status, TabletId, Uplink }
import ./steering { Outlook, Steering }

const beacon_interval = 100ms
const status_interval = 20ms

// A tablet gives up on a silent point sooner than this, so it's never dropped while it's connected.
const client_timeout = 1s

// After this long without its wire, a point goes off the air, so that its tablets look elsewhere.
const wire_patience = 1s

// How long a point asks for a new tablet's queue, and forwards late packets for one that has left.
// After that, it's up to the server to send them again.
const transfer_period = 1s

// `session` is the last one that the tablet had here.
data Departure { session: Session, to: PointId, until: Duration }

pub type Point {
  pub readonly id: PointId,
  pub readonly steering: Steering,
  pub readonly clients: Clients = Map(),
  // It's kept up to date, as the journal reads it at every tick.
  pub readonly known_load: Load = 0,
  departures: Map<TabletId, Departure> = Map(),
  next_beacon_at: Duration = 0s,
  next_status_at: Duration = 0s,
  off_air_from: Duration? = 0s,  // It's none while the wire is in. A point boots off the air.
}
  claim @steering.point == @id
  claim @known_load == sum_of_known_costs(@clients)

pub fn Point.new(id: PointId) -> Point { Point { id, steering: Steering.new(id) } }

pub fn Point.reboot(edit self) { self = Point { id: @id, steering: @steering.after_reboot() } }

// Call this at every tick, before the point hears or sends anything.
pub fn Point.sense_wire(edit self, now: Duration, has_wire: Bool) {
  @off_air_from = if has_wire { none } else { @off_air_from else (now + wire_patience) }
}

// Off the air, a point sends tablets nothing, and hears nothing from them.
pub fn Point.is_on_air(self, now: Duration) -> Bool {
  if @off_air_from is some(from) { now < from } else { true }
}

pub fn Point.is_new_session(self, tablet: TabletId, session: Session) -> Bool {
  if @clients.get(tablet) is some(client) { session > client.session } else { true }
}

pub fn Point.hear_tablet(
  edit self,
  now: Duration,
  tablet: TabletId,
  signal: Signal,
  frame: Uplink,
  edit out: Outbox,
) {
  // A tablet's answer, such as a refusal, leaves every connection and queue as it was.
  claim if frame is :answer(_, _) { identical(@clients, old @clients) }

  // What the point knows of a tablet is what it heard last, unless that's from an older session.
  claim if frame is :hello(hello)
      and hello.session >= ((old @clients).get(tablet)?.session else 0) {
    @clients.get(tablet) is some(client)
      and client.session == hello.session
      and client.demand == hello.demand
      and client.signal == signal
      and identical(client.signals, hello.signals)
  }

  // No tablet's frame changes what the point knows of another.
  claim every other: TabletId {
    other == tablet or identical(@clients.get(other), (old @clients).get(other))
  }

  match frame {
    :hello(hello) => @welcome(now, tablet, signal, hello, edit out)
    :receipt(number, next_packet) => if edit @clients.get(tablet) is some(client) {
      client.queue.mark_received(number)
      client.queue.drop_before(next_packet)
    }
    :answer(move, answer) => @steering.hear_answer(now, move, answer, edit out)
  }
}

fn Point.welcome(
  edit self,
  now: Duration,
  tablet: TabletId,
  signal: Signal,
  hello: Hello,
  edit out: Outbox,
) {
  Hello { session, previous, next_packet, demand, signals } = hello
  known_session = @clients.get(tablet)?.session
  if known_session is some(known) and session < known { return }

  if @clients.get(tablet) is some(known) { @known_load -= cost(known.demand, known.signal) }
  @known_load += cost(demand, signal)
  edit client = @clients.get_or_insert(tablet, Client { session, demand, signal })
  if known_session != session {
    client.joined_at = now
    client.awaited = previous
    @departures.swap_remove(tablet)
    @next_status_at = now  // Tell the server and the old point at once.
  }

  client.session = session
  client.demand = demand
  client.signal = signal
  client.signals = signals
  client.heard_at = now
  client.queue.drop_before(next_packet)
  out.send(:down(@id, tablet, :welcome(session)))
}

pub fn Point.hear_server(edit self, tablet: TabletId, packet: Packet, edit out: Outbox) {
  if edit @clients.get(tablet) is some(client) {
    client.queue.add(packet)
  } else if @departures.get(tablet) is some(departure) {
    @forward(departure, tablet, [packet], edit out)
  }
}

pub fn Point.hear_reply(edit self, now: Duration, from: PointId, reply: Reply) {
  @steering.hear_reply(now, from, reply)
}

// These packets are never forwarded again, so they can't go around in a loop.
pub fn Point.take_over(edit self, from: PointId, tablet: TabletId, packets: [Packet]) {
  claim @differs_only_in_clients(old self)
  claim every id: TabletId { @knows_as_before(old self, id) }

  edit client = @clients.get(tablet) else return
  for packet in packets { client.queue.add(packet) }
  client.awaited.retain(point => point != from)
}

// A point only lets go of a tablet once that has greeted another point, so a move that fails costs
// it no packets.
pub fn Point.hand_over(
  edit self,
  now: Duration,
  to: PointId,
  tablet: TabletId,
  session: Session,
  edit out: Outbox,
) {
  claim every other: TabletId {
    other == tablet or identical(@clients.get(other), (old @clients).get(other))
  }

  if @clients.get(tablet) is some(client) and client.session < session {
    departure = Departure { session: client.session, to, until: now + transfer_period }
    @forward(departure, tablet, client.queue.packets(), edit out)
    @known_load -= cost(client.demand, client.signal)
    @clients.swap_remove(tablet)
    @departures[tablet] = departure
  } else {
    out.send(:peer(@id, to, :transfer(tablet, [])))  // This stops the asking.
  }
}

fn Point.forward(
  self,
  departure: Departure,
  tablet: TabletId,
  take packets: List<Packet>,
  edit out: Outbox,
) {
  out.note(:forwarded(@id, tablet, departure.session, packets.size))
  out.send(:peer(@id, departure.to, :transfer(tablet, packets)))
}

// Returns the tablets that it has just forgotten.
pub fn Point.tick(edit self, now: Duration, edit out: Outbox) -> List<TabletId> {
  claim out.adds_no_invitation(old out) and @id == old @id and @off_air_from == old @off_air_from
  claim every message in out.since(old out) {
    if message is :beacon(from) | :down(from, _, _) { from == @id }
  }

  claim every tablet: TabletId {
    result.has(tablet) or identical(@clients.get(tablet), (old @clients).get(tablet))
  }

  claim if @steering.is_moving() { @is_on_air(now) and (old @steering).is_moving() }
  claim if not (old self).is_on_air(now) { out.adds_nothing_for_tablets(old out) }

  if @is_on_air(now) and now >= @next_beacon_at {
    @next_beacon_at = now + beacon_interval
    out.send(:beacon(@id))
  }

  var forgotten = List<TabletId>()
  if now >= @next_status_at {
    @next_status_at = now + status_interval
    forgotten = @forget_silent_tablets(now)
    @departures.retain((_, departure) => now < departure.until)
    @announce_clients(now, edit out)
  }

  // An offer that was kept until the wire is back would be taken for one that a neighbor ignored.
  if not @is_on_air(now) { @steering.end(edit out) }
  forgotten
}

pub fn Point.steer(edit self, now: Duration, outlook: Outlook, edit out: Outbox) {
  claim out.extends(old out) and @differs_only_in_steering(old self)
  claim every message in out.since(old out) {
    @steering.justifies(now, @clients, outlook.served_load, outlook.channel_ids, message)
  }

  @steering.tick(now, @clients, outlook, edit out)
}

fn Point.forget_silent_tablets(edit self, now: Duration) -> List<TabletId> {
  claim @differs_only_in_clients(old self)
  claim every tablet: TabletId {
    result.has(tablet) or identical(@clients.get(tablet), (old @clients).get(tablet))
  }

  silent =
    @clients.filter_map((tablet, client) => if is_silent(now, client) { tablet } else { none })
  @clients.retain((_, client) => not is_silent(now, client))
  @known_load = known_load(@clients)
  silent
}

fn is_silent(now: Duration, client: Client) -> Bool { now - client.heard_at >= client_timeout }

fn Point.announce_clients(self, now: Duration, edit out: Outbox) {
  claim out.adds_nothing_for_tablets(old out)

  for tablet, client in @clients {
    out.send(:to_server(@id, status(tablet, client)))
    if now < client.joined_at + transfer_period {
      for point in client.awaited {
        out.send(:peer(@id, point, :arrived(tablet, client.session)))
      }
    }
  }
}

fn status(tablet: TabletId, client: Client) -> Status {
  Status {
    tablet,
    session: client.session,
    next_packet: client.queue.first,
    missing: client.queue.missing(),
    end: client.queue.end(),
  }
}

// The channel decides when each packet is sent.
pub fn Point.mark_sent(
  edit self,
  now: Duration,
  tablet: TabletId,
  packet: Packet,
  place_in_line: Int,
) {
  claim @has_only_sent(old self)

  edit client = @clients[tablet]
  client.place_in_line = place_in_line
  client.queue.mark_sent(now, packet)
}

pub spec fn Point.differs_only_in_steering(self, earlier: Point) -> Bool {
  identical(self, Point { ..earlier, steering: @steering })
}

pub spec fn Point.differs_only_in_clients(self, earlier: Point) -> Bool {
  identical(self, Point { ..earlier, clients: @clients, known_load: @known_load })
}

// Nothing has changed but its tablets' queues and places in the line.
pub spec fn Point.has_only_sent(self, earlier: Point) -> Bool {
  @differs_only_in_clients(earlier)
    and sum_of_known_costs(@clients) == sum_of_known_costs(earlier.clients)
    and sum_of_served_costs(@clients) == sum_of_served_costs(earlier.clients)
    and @clients.size == earlier.clients.size
    and every tablet, was in earlier.clients {
      @clients.get(tablet) is some(client) and identical(client, Client {
        ..was,
        queue: client.queue,
        place_in_line: client.place_in_line,
      })
    }
}
