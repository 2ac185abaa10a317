import ./channel { Channel }
import ./protocol { ChannelId, Message, PeerMessage, Sighting }

const here = PointId(0)
const there = PointId(1)
const tablet = TabletId(0)
const greeting = Hello { session: 1, next_packet: 5, demand: 1_200, signals: Map() }

fn packet(number: Size) -> Packet { Packet { number, due_at: 0s } }

fn Point.hear(edit self, now: Duration, frame: Uplink) -> ignorable List<Message> {
  var out = Outbox {}
  @hear_tablet(now, tablet, -50, frame, edit out)
  out.messages
}

fn Point.from_server(edit self, number: Size) -> ignorable List<Message> {
  var out = Outbox {}
  @hear_server(tablet, packet(number), edit out)
  out.messages
}

// A channel that has just this point.
fn Point.alone(self) -> Channel {
  var channel = Channel.new()
  channel.add(self)
  channel
}

fn Point.from_peer(edit self, now: Duration, message: PeerMessage) -> ignorable List<Message> {
  var out = Outbox {}, channel = @alone()
  channel.hear_peer(now, 0, there, message, edit out)
  self = copy channel.points[0]
  out.messages
}

fn Point.sends(edit self, now: Duration) -> ignorable List<Message> {
  var out = Outbox {}, channel = @alone()
  channel.tick(now, [ChannelId(0), ChannelId(1)], edit out)
  self = copy channel.points[0]
  out.messages
}

fn wired_point() -> Point {
  var point = Point.new(here)
  point.sense_wire(0s, has_wire: true)
  point
}

// It has served the tablet since 0s, and holds packets 5 and 7.
fn serving_point() -> Point {
  var point = wired_point()
  point.hear(0s, :hello(greeting))
  for number in [4, 5, 7] { point.from_server(number) }
  point
}

test "a point welcomes a tablet and counts its load, but ignores an older session" {
  var point = wired_point()
  expect point.hear(0s, :hello(Hello { ..greeting, session: 2 }))
    == [:down(here, tablet, :welcome(2))]
  expect point.hear(0s, :hello(Hello { ..greeting, demand: 9 })) == []
  expect point.known_load == 28_500
}

test "each hello replaces the signals that the point knew, in the same session or a new one" {
  var point = wired_point(), out = Outbox {}
  point.hear(0s, :hello(Hello {
    ..greeting,
    signals: Map.of_pairs([(there, Sighting { signal: -60, at: 0s })]),
  }))

  hello = Hello {
    ..greeting,
    session: each(1, 2),
    signals: Map.of_pairs([(PointId(2), Sighting { signal: -70, at: 90ms })]),
  }

  point.hear_tablet(100ms, tablet, -82, :hello(hello), edit out)
  expect point.known_load == 194_700 and point.clients[tablet].signals == hello.signals
}

test "a point sends what it holds, and tells the server what it lacks" {
  var point = serving_point()
  expect point.sends(0s) == [
    :beacon(here),
    :to_server(here, Status { tablet, session: 1, next_packet: 5, missing: [6], end: 8 }),
    :down(here, tablet, :packet(packet(5))),
    :down(here, tablet, :packet(packet(7))),
  ]

  point.hear(2ms, :receipt(5, 6))
  expect point.sends(10ms) == [:down(here, tablet, :packet(packet(7)))]
}

test "a receipt or a hello also stands for the earlier receipts that were lost" {
  var point = serving_point()
  point.hear(0s, each(:receipt(6, 7), :hello(Hello { ..greeting, next_packet: 7 })))
  expect point.clients[tablet].queue.packets() == [packet(7)]
}

test "a point forgets a tablet after a second of silence" {
  var point = serving_point()
  point.sends(980ms)
  expect point.clients.has(tablet)
  point.sends(1s)
  expect point.clients.is_empty() and point.known_load == 0
}

test "a point hands over a queue, and then forwards late packets for a while" {
  var point = serving_point()
  expect point.from_peer(0s, :arrived(tablet, 2))
    == [:peer(here, there, :transfer(tablet, [packet(5), packet(7)]))]
  expect point.clients.is_empty()
  expect point.from_server(8) == [:peer(here, there, :transfer(tablet, [packet(8)]))]
  point.sends(1s)
  expect point.from_server(9) == []
}

test "late news of a move doesn't take a tablet that has come back" {
  var point = serving_point()
  point.hear(0s, :hello(Hello { ..greeting, session: 3 }))
  expect point.from_peer(0s, :arrived(tablet, 2)) == [:peer(here, there, :transfer(tablet, []))]
  expect point.clients[tablet].queue.packets() == [packet(5), packet(7)]
}

test "a point asks for a new tablet's queue until it comes" {
  var point = wired_point()
  request: Message = :peer(here, there, :arrived(tablet, 1))
  point.hear(0s, :hello(Hello { ..greeting, previous: [there] }))
  expect point.sends(0s).has(request) and point.sends(20ms).has(request)
  point.from_peer(21ms, :transfer(tablet, [packet(4), packet(5)]))
  expect point.clients[tablet].queue.packets() == [packet(5)]
  expect not point.sends(40ms).has(request)
}
