// The rules of the lesson server. It sends a tablet's packets to the point that has its newest
// session, and sends them again until they've arrived, so a point can afford to lose its queues.
import ./airtime { Signal, packet_micros }
import ./lesson { Lesson }
import ./protocol { Outbox, PointId, Session, Status, TabletId }

const resend_delay = 100ms

// The most packets that may be on their way to one tablet. This is what bounds every queue, so it's
// no larger than the wire calls for. It has to keep the channel busy until the server hears that
// the first has arrived: two trips on the wire, and 60ms for a point's next status and for retries.
fn window_for(wire_delay: Duration) -> Size {
  claim 256 <= result <= 1_040

  // It outlasts those trips, and the 22ms that a clean radio adds, whatever the signal.
  claim every signal: Signal {
    if wire_delay <= 100ms {
      result * packet_micros(signal) >= (wire_delay * 2 + 22ms).micros()
    }
  }

  round_trip = wire_delay.clamp(2ms, 100ms) * 2 + 60ms
  round_trip.ms() * 4  // No channel carries four packets in a millisecond.
}

data Route { point: PointId, session: Session }

// The server keeps one of these for each tablet.
pub type Stream {
  tablet: TabletId,
  lesson: Lesson,
  window: Size,
  route: Route? = none,
  confirmed: Size = 0,                   // The tablet has every packet before this one.
  resend_at: Deque<Duration> = Deque(),  // For each packet from there on that has been sent.
}
  claim @resend_at.size <= @window

// `wire_delay` is the longest that a message takes to cross the wire.
pub fn Stream.new(tablet: TabletId, lesson: Lesson, wire_delay: Duration) -> Stream {
  claim result.window == window_for(wire_delay)

  Stream { tablet, lesson, window: window_for(wire_delay) }
}

// Sends the packets that have come due, as far as the window allows.
pub fn Stream.tick(edit self, now: Duration, edit out: Outbox) {
  claim out.adds_no_invitation(old out)
  claim @route == old @route

  // Once it has a route, only a full window holds back a packet that's due.
  claim if @route is not none {
    @resend_at.size == old @window or @confirmed + @resend_at.size >= @lesson.packets_due(now)
  }

  route = @route else return
  due = @lesson.packets_due(now)
  while @resend_at.size < @window and @confirmed + @resend_at.size < due {
    out.send(:from_server(route.point, @tablet, @lesson.packet(@confirmed + @resend_at.size)))
    @resend_at.push_back(now + resend_delay)
  }
}

pub fn Stream.receive(edit self, now: Duration, from: PointId, status: Status, edit out: Outbox) {
  // Late news from a point that the tablet has left changes nothing.
  claim if old @route is some(route) and status.session < route.session {
    identical(self, old self) and identical(out, old out)
  }

  // The route is to the first point that reported the newest session.
  claim @route
    == if old @route is some(route) and status.session <= route.session {
      route
    } else {
      Route { point: from, session: status.session }
    }

  if @route is some(route) and status.session < route.session { return }
  if @route?.session != status.session {
    @reroute(now, Route { point: from, session: status.session })
  }

  while @confirmed < status.next_packet {
    _ = @resend_at.pop_front() else panic("a tablet only has packets that were sent")
    @confirmed += 1
  }

  for number in status.missing { @resend(now, from, number, edit out) }
  for number in status.end..@confirmed + @resend_at.size { @resend(now, from, number, edit out) }
}

// The old point is about to hand over its queue, so this gives that time to arrive.
fn Stream.reroute(edit self, now: Duration, route: Route) {
  @route = route
  for position in 0..@resend_at.size { @resend_at[position] = now + resend_delay }
}

fn Stream.resend(edit self, now: Duration, to: PointId, number: Size, edit out: Outbox) {
  // A status may be overtaken by a later one, and then asks for packets that have since arrived.
  if number < @confirmed or now < @resend_at[number - @confirmed] { return }
  @resend_at[number - @confirmed] = now + resend_delay
  out.send(:from_server(to, @tablet, @lesson.packet(number)))
}
