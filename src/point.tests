// A point needs a channel to send packets and hear its neighbors, so these tests give it one to
// itself.
import ./channel { Channel }
import ./protocol { ChannelId, Message, PeerMessage, Sighting }

const here = PointId(0)
const there = PointId(1)
const tablet = TabletId(0)
const greeting = Hello { session: 1, next_packet: 5, demand: 1_200, signals: Map() }

fn packet(number: Size) -> Packet { Packet { number, due_at: 0s } }

fn Channel.point(self) -> read Point { @points[0] }

fn Channel.hear(
  edit self,
  now: Duration,
  frame: Uplink,
  signal: Signal = -50,
) -> ignorable List<Message> {
  var out = Outbox {}
  @hear_tablet(now, 0, tablet, signal, frame, edit out)
  out.messages
}

fn Channel.from_server(edit self, number: Size) -> ignorable List<Message> {
  var out = Outbox {}
  @hear_server(0, tablet, packet(number), edit out)
  out.messages
}

fn Channel.from_peer(edit self, now: Duration, message: PeerMessage) -> ignorable List<Message> {
  var out = Outbox {}
  @hear_peer(now, 0, there, message, edit out)
  out.messages
}

fn Channel.sends(edit self, now: Duration) -> ignorable List<Message> {
  var out = Outbox {}
  @tick(now, [ChannelId(0), ChannelId(1)], edit out)
  out.messages
}

fn with_idle_point() -> Channel {
  var channel = Channel.new()
  channel.add(Point.new(here))
  channel.sense_wire(0s, 0, has_wire: true)
  channel
}

// The point has served the tablet since 0s, and holds packets 5 and 7.
fn with_serving_point() -> Channel {
  var channel = with_idle_point()
  channel.hear(0s, :hello(greeting))
  for number in [4, 5, 7] { channel.from_server(number) }
  channel
}

test "a point welcomes a tablet and counts its load, but ignores an older session" {
  var channel = with_idle_point()
  expect channel.hear(0s, :hello(Hello { ..greeting, session: 2 }))
    == [:down(here, tablet, :welcome(2))]
  expect channel.hear(0s, :hello(Hello { ..greeting, demand: 9 })) == []
  expect channel.point().known_load == 28_500
}

test "each hello replaces the signals that the point knew, in the same session or a new one" {
  var channel = with_idle_point()
  channel.hear(0s, :hello(Hello {
    ..greeting,
    signals: Map.of_pairs([(there, Sighting { signal: -60, at: 0s })]),
  }))

  hello = Hello {
    ..greeting,
    session: each(1, 2),
    signals: Map.of_pairs([(PointId(2), Sighting { signal: -70, at: 90ms })]),
  }

  channel.hear(100ms, :hello(hello), signal: -82)
  expect channel.point().known_load == 194_700
    and channel.point().clients[tablet].signals == hello.signals
}

test "a point sends what it holds, and tells the server what it lacks" {
  var channel = with_serving_point()
  expect channel.sends(0s) == [
    :beacon(here),
    :to_server(here, Status { tablet, session: 1, next_packet: 5, missing: [6], end: 8 }),
    :down(here, tablet, :packet(packet(5))),
    :down(here, tablet, :packet(packet(7))),
  ]

  channel.hear(2ms, :receipt(5, 6))
  expect channel.sends(10ms) == [:down(here, tablet, :packet(packet(7)))]
}

test "a receipt or a hello also stands for the earlier receipts that were lost" {
  var channel = with_serving_point()
  channel.hear(0s, each(:receipt(6, 7), :hello(Hello { ..greeting, next_packet: 7 })))
  expect channel.point().clients[tablet].queue.packets() == [packet(7)]
}

test "a point forgets a tablet after a second of silence" {
  var channel = with_serving_point()
  channel.sends(980ms)
  expect channel.point().clients.has(tablet)
  channel.sends(1s)
  expect channel.point().clients.is_empty() and channel.point().known_load == 0
}

test "a point hands over a queue, and then forwards late packets for a while" {
  var channel = with_serving_point()
  expect channel.from_peer(0s, :arrived(tablet, 2))
    == [:peer(here, there, :transfer(tablet, [packet(5), packet(7)]))]
  expect channel.point().clients.is_empty()
  expect channel.from_server(8) == [:peer(here, there, :transfer(tablet, [packet(8)]))]
  channel.sends(1s)
  expect channel.from_server(9) == []
}

test "late news of a move doesn't take a tablet that has come back" {
  var channel = with_serving_point()
  channel.hear(0s, :hello(Hello { ..greeting, session: 3 }))
  expect channel.from_peer(0s, :arrived(tablet, 2)) == [:peer(here, there, :transfer(tablet, []))]
  expect channel.point().clients[tablet].queue.packets() == [packet(5), packet(7)]
}

test "a point asks for a new tablet's queue until it comes" {
  var channel = with_idle_point()
  request: Message = :peer(here, there, :arrived(tablet, 1))
  channel.hear(0s, :hello(Hello { ..greeting, previous: [there] }))
  expect channel.sends(0s).has(request) and channel.sends(20ms).has(request)
  channel.from_peer(21ms, :transfer(tablet, [packet(4), packet(5)]))
  expect channel.point().clients[tablet].queue.packets() == [packet(5)]
  expect not channel.sends(40ms).has(request)
}
