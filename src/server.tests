const tablet = TabletId(0)
const here = PointId(0)
const there = PointId(1)
const empty = Status { tablet, session: 1, next_packet: 0, missing: [], end: 0 }

// A packet comes due every 10ms.
fn new_stream() -> Stream {
  Stream.new(tablet, Lesson { demand: 1_200, opens_at: 0s, closes_at: 1h }, wire_delay: 2ms)
}

fn sent(out: Outbox) -> List<(PointId, Size)> {
  out.messages.filter_map(message => {
    :from_server(to, _, packet) = message else return none
    (to, packet.number)
  })
}

fn Stream.sends(edit self, now: Duration) -> List<(PointId, Size)> {
  var out = Outbox {}
  @tick(now, edit out)
  sent(out)
}

fn Stream.resends(
  edit self,
  now: Duration,
  from: PointId,
  status: Status,
) -> List<(PointId, Size)> {
  var out = Outbox {}
  @receive(now, from, status, edit out)
  sent(out)
}

test "packets wait for a route, and then for room in the window" {
  var stream = new_stream()
  expect stream.sends(20ms) == []
  expect stream.resends(20ms, here, empty) == []
  expect stream.sends(20ms) == [(here, 0), (here, 1)]
  expect stream.sends(10s).size == 254
  expect stream.resends(10s, here, Status { ..empty, next_packet: 1, end: 256 }) == []
  expect stream.sends(10s) == [(here, 256)]
}

test window_for {
  0s    => 256
  2ms   => 256
  3ms   => 264
  100ms => 1_040
  20s   => 1_040
}

test "only what the point lacks is sent again, and not too often" {
  var stream = new_stream()
  _ = stream.resends(0s, here, empty)
  expect stream.sends(50ms).size == 5

  status = Status { ..empty, next_packet: 1, missing: [2], end: 4 }
  expect stream.resends(149ms, here, status) == []
  expect stream.resends(150ms, here, status) == [(here, 2), (here, 4)]
  expect stream.resends(249ms, here, status) == []
  expect stream.resends(249ms, here, Status { ..status, next_packet: 0, missing: [0] }) == []
}

test "a newer session takes the route, and its queue gets time to follow" {
  var stream = new_stream()
  _ = stream.resends(0s, here, empty)
  expect stream.sends(10ms) == [(here, 0)]

  moved = Status { ..empty, session: 2 }
  expect stream.resends(1s, there, moved) == []
  expect stream.resends(1_100ms, here, empty) == []
  expect stream.resends(1_100ms, there, moved) == [(there, 0)]
  expect stream.sends(1_100ms)[0] == (there, 1)
}
