import ./airtime { cost }
import ./plan { Estimate }
import ./protocol { Hello, MoveId, Offer, Session }
import ./trial { Index }

const walker = TabletId(0)
const channel_ids = [ChannelId(0); 3]

fn three_points() -> Channel {
  var channel = Channel.new()
  for id in 0..3 {
    channel.add(Point.new(PointId(id)))
    channel.sense_wire(0s, id, has_wire: true)
  }

  channel
}

fn Channel.greet(
  edit self,
  now: Duration,
  position: Size,
  tablet: TabletId,
  session: Session,
  signal: Signal = -50,
) {
  var out = Outbox {}
  hello = Hello { session, next_packet: 0, demand: 12_000, signals: Map() }
  @hear_tablet(now, position, tablet, signal, :hello(hello), edit out)
}

fn Channel.fill_queue(edit self, position: Size, tablet: TabletId) {
  var out = Outbox {}
  for number in 0..100 {
    @hear_server(position, tablet, Packet { number, due_at: 0s }, edit out)
  }
}

// The point and the tablet of each packet that's sent in that many ticks.
fn Channel.packets(edit self, ticks: Int) -> List<(Int, Int)> {
  var out = Outbox {}
  for _ in 0..ticks { @tick(0s, channel_ids, edit out) }
  out.messages.filter_map(message => {
    :down(from, to, :packet(_)) = message else return none
    (Int(from), Int(to))
  })
}

test "a tablet that two points know gets one share, and keeps its place in the line" {
  var channel = three_points()
  for id in 0..2 {
    channel.greet(0s, 0, TabletId(id), session: 1, signal: if id == 0 { -82 } else { -50 })
    channel.fill_queue(0, TabletId(id))
  }

  expect channel.packets(2) == [(0, 0)]  // That took as long as seven of the other tablet's.
  channel.greet(0s, 1, walker, session: 2)
  channel.fill_queue(1, walker)
  expect channel.packets(3) == List.filled(7, (0, 1)) + [(1, 0), (0, 1), (1, 0)]
}

type Step =
  | join(point: Index, tablet: Index, Signal)
  | leave(point: Index, tablet: Index)
  | reboot(point: Index)
  | wait

test "a tablet that several points know counts once, where it connected last" (steps: List<Step>) {
  var channel = three_points(), out = Outbox {}, now = 0s
  var joins = List<(Index, Index, Signal, Duration)>()  // Those that a point remembers, in order.
  for session, step in steps {
    match step {
      :join(point, id, signal) => {
        channel.greet(now, point, TabletId(id), session, signal)
        joins.push((point, id, signal, now))
      }
      :leave(point, id) => {
        channel.hear_peer(now, point, PointId(9), :arrived(TabletId(id), session), edit out)
        joins.retain(join => (join.0, join.1) != (point, id))
      }
      :reboot(point) => {
        channel.reboot(point)
        joins.retain(join => join.0 != point)
      }
      :wait => {
        now += 500ms
        channel.tick(now, channel_ids, edit out)
        joins.retain(join => now - join.3 < 1s)
      }
    }

    latest = [0, 1, 2].filter_map(id => joins.last_where(join => join.1 == id)?.2)
    expect channel.served_load() == latest.sum(signal => cost(12_000, signal))
  }
}

// Each point looks for tablets to forget at its own times.
test "a point that still knows a tablet counts it again, once the newer point has forgotten it" {
  var channel = three_points(), out = Outbox {}
  channel.greet(0s, 0, walker, session: 1, signal: -82)
  channel.greet(1ms, 1, walker, session: 2)
  channel.tick(981ms, channel_ids, edit out)
  channel.greet(990ms, 0, TabletId(1), session: 1)
  channel.tick(990ms, channel_ids, edit out)
  expect channel.served_load() == 2 * 285_000
  channel.tick(1_001ms, channel_ids, edit out)
  expect channel.served_load() == 1_947_000 + 285_000
}

// A swamped point offers a tablet that would cost 28.5%. Returns the answer and the load.
fn Channel.reply(edit self, position: Size, tablet: Int) -> (Bool, Int) {
  var out = Outbox {}
  estimate = Estimate {
    demand: 12_000,
    source_signal: -50,
    target_signal: -50,
    source_load: 2_000_000,
    target_load: 0,
  }

  offer = Offer { move: MoveId(tablet), tablet: TabletId(tablet), estimate }
  @hear_peer(0s, position, PointId(9), :offer(offer), edit out)
  [:peer(_, _, :reply(reply))] = out.messages else panic("every offer gets a reply")
  (reply.is_accepted, reply.load)
}

test "a reply counts what all of the channel's points serve, and have agreed to take" {
  var channel = three_points()
  channel.greet(0s, 2, walker, session: 1)
  expect channel.reply(0, tablet: 1) == (true, 285_000)
  expect channel.reply(1, tablet: 2) == (true, 570_000)
  expect channel.reply(each(0..3), tablet: 3) == (false, 855_000)
}

test "a tablet that arrives at any of the points is counted once, in place of its reservation" {
  var channel = three_points()
  expect channel.reply(0, tablet: 0) == (true, 0)
  channel.greet(0s, each(0..3), walker, session: 1)
  expect channel.reply(0, tablet: 1) == (true, 285_000)
}

test "a reboot loses only that point's agreements" {
  var channel = three_points()
  for id in 0..3 { _ = channel.reply(id, tablet: id) }
  channel.reboot(0)
  expect channel.reply(0, tablet: 3) == (true, 570_000)
}
