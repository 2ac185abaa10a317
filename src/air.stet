// Shares a channel's airtime among its tablets, whichever points they're on. Each gets equal time
// and not an equal number of packets, so a distant tablet slows only itself.
import ./airtime { packet_micros }
import ./inbox { Packet }
import ./point { Point }
import ./protocol { TabletId }

pub const tick = 1ms

// `sender` is a position in the channel's list of points.
pub data Transmission {
  sender: Size,
  tablet: TabletId,
  packet: Packet,
  micros: Int,
  place_in_line: Int,
}

// It's from a point on the air, to a tablet that connected there last, and is charged by its
// signal.
spec fn Transmission.is_proper(self, now: Duration, points: [Point]) -> Bool {
  points.get(@sender) is some(point)
    and point.is_on_air(now)
    and point.clients.get(@tablet) is some(client)
    and not client.has_moved_on
    and @micros == packet_micros(client.signal)
}

// This is start-time fair queuing. A tablet's place in the line is put back by the microseconds
// that it uses, and one that was idle rejoins from the front of the line, with nothing saved up.
pub type Air {
  spent: Size = 0,  // The microseconds that have gone toward a packet that isn't finished.
  front_of_line: Int = 0,
}
  claim @spent < 1_947  // No more can be saved up than the slowest packet takes.

pub fn Air.new() -> Air { Air {} }

// Uses one tick of airtime, and returns the packets that were finished in it.
pub fn Air.transmit(edit self, now: Duration, edit points: [Point]) -> List<Transmission> {
  // Every packet is paid for, out of 1,000 microseconds a tick.
  claim result.sum(sent => sent.micros) + @spent <= old @spent + 1000
  claim every sent in result { sent.is_proper(now, old points) }

  // Only the tablets' queues and places in the line change.
  claim every position, was in old points { points[position].has_only_sent(was) }

  var finished = List<Transmission>()
  @spent += tick.micros()
  while next_in_line(now, points) is some(next) {
    if next.micros > @spent { return finished }
    @spent -= next.micros

    @front_of_line = max(@front_of_line, next.place_in_line)
    points[next.sender].mark_sent(
      now,
      next.tablet,
      next.packet,
      place_in_line: @front_of_line + next.micros,
    )
    finished.push(next)
  }

  @spent = 0  // Idle time can't be used later.
  finished
}

// A tie goes to the first point. A tablet that several points know gets only one place in the line.
fn next_in_line(now: Duration, points: [Point]) -> Transmission? {
  claim if result is some(sent) { sent.is_proper(now, points) }

  var next: Transmission? = none, earliest_place = Int.max_value()
  for sender, point in points {
    if not point.is_on_air(now) { continue }
    for tablet, client in point.clients {
      if client.place_in_line < earliest_place and client.queue.next_to_send(now) is some(packet) {
        if client.has_moved_on { continue }
        micros = packet_micros(client.signal)
        next = Transmission { sender, tablet, packet, micros, place_in_line: client.place_in_line }
        earliest_place = client.place_in_line
      }
    }
  }

  next
}
