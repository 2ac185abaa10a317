// The rules of the lesson server. It sends a tablet's packets to the point that has its newest
// session, and sends them again until they've arrived, so a point can afford to lose its queues.
import ./lesson { Lesson }
import ./protocol { Outbox, PointId, Session, Status, TabletId }

// The most packets that may be on their way to one tablet. This is what bounds every queue.
pub const window = 256

const resend_delay = 100ms

data Route { point: PointId, session: Session }

// The server keeps one of these for each tablet.
pub type Stream {
  tablet: TabletId,
  lesson: Lesson,
  route: Route? = none,
  confirmed: Size = 0,                   // The tablet has every packet before this one.
  resend_at: Deque<Duration> = Deque(),  // For each packet from there on that has been sent.
}
  claim @resend_at.size <= window

pub fn Stream.new(tablet: TabletId, lesson: Lesson) -> Stream { Stream { tablet, lesson } }

// Sends the packets that have come due, as far as the window allows.
pub fn Stream.tick(edit self, now: Duration, edit out: Outbox) {
  claim out.adds_no_invitation(old out)
  claim @route == old @route

  route = @route else return
  due = @lesson.packets_due(now)
  while @resend_at.size < window and @confirmed + @resend_at.size < due {
    out.send(:from_server(route.point, @tablet, @lesson.packet(@confirmed + @resend_at.size)))
    @resend_at.push_back(now + resend_delay)
  }
}

pub fn Stream.receive(edit self, now: Duration, from: PointId, status: Status, edit out: Outbox) {
  // Late news from a point that the tablet has left changes nothing.
  claim if old @route is some(route) and status.session < route.session {
    identical(self, old self) and identical(out, old out)
  }

  // The route is to the first point that reported the newest session.
  claim @route
    == if old @route is some(route) and status.session <= route.session {
      route
    } else {
      Route { point: from, session: status.session }
    }

  if @route is some(route) and status.session < route.session { return }
  if @route?.session != status.session {
    @reroute(now, Route { point: from, session: status.session })
  }

  while @confirmed < status.next_packet {
    _ = @resend_at.pop_front() else panic("a tablet only has packets that were sent")
    @confirmed += 1
  }

  for number in status.missing { @resend(now, from, number, edit out) }
  for number in status.end..@confirmed + @resend_at.size { @resend(now, from, number, edit out) }
}

// The old point is about to hand over its queue, so this gives that time to arrive.
fn Stream.reroute(edit self, now: Duration, route: Route) {
  @route = route
  for position in 0..@resend_at.size { @resend_at[position] = now + resend_delay }
}

fn Stream.resend(edit self, now: Duration, to: PointId, number: Size, edit out: Outbox) {
  // A status may be overtaken by a later one, and then asks for packets that have since arrived.
  if number < @confirmed or now < @resend_at[number - @confirmed] { return }
  @resend_at[number - @confirmed] = now + resend_delay
  out.send(:from_server(to, @tablet, @lesson.packet(number)))
}
