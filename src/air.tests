import ./airtime { Signal }
import ./protocol { Hello, Outbox, PointId }
import ./trial { Index }

type Tablets = List<(Index, Signal)> where 1 <= it.size <= 6

fn three_points() -> List<Point> {
  var points = List.filled_by(3, id => Point.new(PointId(id)))
  for edit point in points { point.sense_wire(0s, has_wire: true) }
  points
}

// The tablet has more packets than a test has time for.
fn add_busy_tablet(edit point: Point, id: Int, signal: Signal) {
  var out = Outbox {}
  hello = Hello { session: 1, next_packet: 0, demand: 50_000, signals: Map() }
  point.hear_tablet(0s, TabletId(id), signal, :hello(hello), edit out)
  for number in 0..1000 {
    point.hear_server(TabletId(id), Packet { number, due_at: 0s }, edit out)
  }
}

// Returns the airtime that each tablet got. No packet is sent twice, as the time stands still.
fn Air.run(edit self, edit points: [Point], ticks: Size) -> List<Int> {
  var used = List.filled(points.sum(point => point.clients.size), 0)
  for _ in 0..ticks {
    for sent in @transmit(0s, edit points) { used[Int(sent.tablet)] += sent.micros }
  }

  used
}

test "busy tablets fill the channel, in shares equal to within a packet" (tablets: Tablets) {
  var points = three_points(), air = Air.new()
  for id, (position, signal) in tablets { add_busy_tablet(edit points[position], id, signal) }
  used = air.run(edit points, 100)
  expect 100_000 - 1_947 < used.sum() <= 100_000
  expect used.all(one => used.all(other => one - other <= 1_947))
}

test "tablets get just what they would if one point served them all, the first point's first" (
  tablets: Tablets,
) {
  var spread = three_points(), gathered = three_points(), shared = Air.new(), alone = Air.new()
  for id, (position, signal) in tablets.sorted_by(tablet => tablet.0) {
    add_busy_tablet(edit spread[position], id, signal)
    add_busy_tablet(edit gathered[0], id, signal)
  }

  for _ in 0..100 {
    expect shared.run(edit spread, 1) == alone.run(edit gathered, 1)
  }
}

test "neither an idle channel nor a late tablet saves up airtime" {
  var points = three_points(), air = Air.new()
  _ = air.run(edit points, 100)
  add_busy_tablet(edit points[0], 0, -50)
  expect air.run(edit points, 57) == [200 * 285]
  add_busy_tablet(edit points[each(0, 1)], 1, -50)
  expect air.run(edit points, 57) == [100 * 285, 100 * 285]
}

test "a point that's off the air takes none of it" {
  var points = three_points(), air = Air.new()
  points[0].reboot()
  for id in 0..3 { add_busy_tablet(edit points[id], id, -50) }
  expect air.run(edit points, 57) == [0, 100 * 285, 100 * 285]
}
