// The rules that an access point follows.
import ./airtime { Load, Signal }
import ./channel { Channel }
import ./client { Client, Clients, total_load }
import ./inbox { Packet }
import ./protocol { Hello, Outbox, PointId, Status, TabletId, Uplink }

const beacon_interval = 100ms
const status_interval = 20ms

// A tablet gives up on a silent point sooner than this, so it's never dropped while it's connected.
const client_timeout = 1s

pub type Point {
  id: PointId,
  pub readonly clients: Clients = Map(),
  channel: Channel = Channel.new(),
  next_beacon_at: Duration = 0s,
  next_status_at: Duration = 0s,
}

pub fn Point.new(id: PointId) -> Point { Point { id } }

pub fn Point.reboot(edit self) { self = Point.new(@id) }

pub fn Point.load(self) -> Load { total_load(@clients) }

pub fn Point.hear_tablet(
  edit self,
  now: Duration,
  tablet: TabletId,
  signal: Signal,
  frame: Uplink,
  edit out: Outbox,
) {
  match frame {
    :hello(hello) => @welcome(now, tablet, signal, hello, edit out)
    :receipt(number, next_packet) => if edit @clients.get(tablet) is some(client) {
      client.queue.mark_received(number)
      client.queue.drop_before(next_packet)
    }
  }
}

fn Point.welcome(
  edit self,
  now: Duration,
  tablet: TabletId,
  signal: Signal,
  hello: Hello,
  edit out: Outbox,
) {
  Hello { session, next_packet, demand, signals } = hello
  edit client = @clients.get_or_insert(tablet, Client { session, demand, signal })
  if session < client.session { return }
  client.session = session
  client.demand = demand
  client.signal = signal
  client.signals = signals
  client.heard_at = now
  client.queue.drop_before(next_packet)
  out.send(:down(@id, tablet, :welcome(session)))
}

pub fn Point.hear_server(edit self, tablet: TabletId, packet: Packet) {
  if edit @clients.get(tablet) is some(client) { client.queue.add(packet) }
}

pub fn Point.tick(edit self, now: Duration, edit out: Outbox) {
  if now >= @next_beacon_at {
    @next_beacon_at = now + beacon_interval
    out.send(:beacon(@id))
  }

  if now >= @next_status_at {
    @next_status_at = now + status_interval
    @clients.retain((_, client) => now - client.heard_at < client_timeout)
    for tablet, client in @clients { out.send(:to_server(@id, status(tablet, client))) }
  }

  for sent in @channel.transmit(now, edit @clients) {
    out.send(:down(@id, sent.tablet, :packet(sent.packet)))
    out.note(:used_airtime(@id, sent.micros))
  }
}

fn status(tablet: TabletId, client: Client) -> Status {
  Status {
    tablet,
    session: client.session,
    next_packet: client.queue.first,
    missing: client.queue.missing(),
    end: client.queue.end(),
  }
}
