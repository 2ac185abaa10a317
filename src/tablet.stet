// The rules that a tablet follows. It alone decides which point it's connected to.
import json { Json }
import ./airtime { Demand, Signal }
import ./inbox { Inbox, Packet }
import ./lesson { Lesson }
import ./protocol {
  Answer, Downlink, Hello, Invitation, Outbox, PointId, Session, Sighting, TabletId,
}

const scan_time = 250ms       // Long enough for three beacons from each point.
const beacon_timeout = 300ms  // A search passes over a point that has been silent for this long.
const sighting_lifetime = 1s  // A hello reports the beacons of this long.
const hello_interval = 100ms
const hello_retry = 20ms
const join_timeout = 200ms
const silence_timeout = 500ms

// What a tablet does with an invitation. No point can see this.
pub type Attitude = accepts | refuses | ignores

Attitude is Json

// The point that a tablet is connected to, or is trying to join.
pub data Link {
  point: PointId,
  is_connected: Bool,
  next_hello_at: Duration,
  give_up_at: Duration,
  fallback: PointId?,
}

pub type Tablet {
  id: TabletId,
  lesson: Lesson,
  attitude: Attitude,
  pub readonly link: Link? = none,
  pub readonly session: Session = 0,
  trail: List<PointId> = [],  // Its last point, and each one that it has greeted since.
  demand: Demand = 0,
  sightings: Map<PointId, Sighting> = Map(),
  failed_at: Map<PointId, Duration> = Map(),  // When each last failed a try in the current search.
  scan_until: Duration = scan_time,
  inbox: Inbox = Inbox.new(),
}

pub fn Tablet.new(id: TabletId, lesson: Lesson, attitude: Attitude) -> Tablet {
  Tablet { id, lesson, attitude }
}

pub fn Tablet.connected_point(self) -> PointId? {
  link = try @link
  if link.is_connected { link.point } else { none }
}

pub fn Tablet.hear_beacon(edit self, now: Duration, from: PointId, signal: Signal) {
  @sightings[from] = Sighting { signal, at: now }
}

pub fn Tablet.receive(edit self, now: Duration, from: PointId, frame: Downlink, edit out: Outbox) {
  // An invitation changes nothing in a tablet that refuses or ignores it.
  claim if frame is :invitation(_) and old @attitude != :accepts { identical(self, old self) }

  // It only takes frames from the point that it's with or is joining, even if others share the
  // channel.
  if @link?.point != from { return }
  match frame {
    :welcome(session) => if session == @session { @accept_welcome(now, edit out) }
    :packet(packet) => @accept_packet(from, packet, edit out)
    :invitation(invitation) => @consider(now, from, invitation, edit out)
  }
}

fn Tablet.consider(
  edit self,
  now: Duration,
  from: PointId,
  invitation: Invitation,
  edit out: Outbox,
) {
  if @connected_point() is none or invitation.session != @session { return }
  answer: Answer = match @attitude {
    :accepts => :yes
    :refuses => :no
    :ignores => return
  }

  out.send(:up(@id, from, :answer(invitation.move, answer)))
  out.note(:answered(@id, from, invitation.move, answer))
  if answer == :yes { @join(now, invitation.target, fallback: from) }
}

fn Tablet.accept_welcome(edit self, now: Duration, edit out: Outbox) {
  edit link = @link else return
  if not link.is_connected { out.note(:connected(@id, link.point)) }
  link.is_connected = true
  link.fallback = none
  link.next_hello_at = now + hello_interval
  link.give_up_at = now + silence_timeout
  @trail = [link.point]
  @failed_at.clear()
}

fn Tablet.accept_packet(edit self, from: PointId, packet: Packet, edit out: Outbox) {
  if not @inbox.add(packet) { out.note(:duplicate(@id)) }
  while @inbox.read() is some(next) { out.note(:delivered(@id, next)) }
  out.send(:up(@id, from, :receipt(packet.number, @inbox.next)))
}

pub fn Tablet.tick(edit self, now: Duration, edit out: Outbox) {
  claim out.adds_no_invitation(old out)

  if @link is some(link) and now >= link.give_up_at { @give_up(now, link, edit out) }
  if @link is none { @search(now) }

  // A new demand is reported at once. Otherwise, as two classes open or close a lesson together,
  // one point would seem busier than the other for a moment, and tablets would move for nothing.
  has_news = replace(edit @demand, @lesson.demand_at(now)) != @demand
  if @link is some(link) and (has_news or now >= link.next_hello_at) { @say_hello(now, edit out) }
}

fn Tablet.give_up(edit self, now: Duration, link: Link, edit out: Outbox) {
  if link.is_connected {
    out.note(:lost_point(@id, link.point, @session))
  } else {
    @failed_at[link.point] = now
  }

  @link = none
  if link.fallback is some(point) { @join(now, point) }
}

// With no point to try, the search starts afresh. Old failures say nothing of the points that turn
// up next, and the first of those to be heard needn't be the strongest.
fn Tablet.search(edit self, now: Duration) {
  proved require @link is none

  // It greets a point just when its scan is over, and it has heard one lately.
  claim (@link is not none)
    == (now >= old @scan_until and any _, sighting in @sightings { now - sighting.at < 300ms })

  claim if @link is some(link) { link.point == (old self).best_point(now) }

  match @best_point(now) {
    some(point) => if now >= @scan_until { @join(now, point) }
    none => {
      @failed_at.clear()
      @scan_until = now + scan_time
    }
  }
}

// The strongest point that hasn't been tried, or else the one that was tried longest ago. The
// strongest may be down, or unable to hear the tablet.
fn Tablet.best_point(self, now: Duration) -> PointId? {
  claim (result is not none) == any _, sighting in @sightings { now - sighting.at < 300ms }

  // It was heard lately, and until a try has failed, it's the strongest that was.
  claim if result is some(point) {
    @sightings.get(point) is some(chosen)
      and now - chosen.at < 300ms
      and every _, other in @sightings {
        if @failed_at.is_empty() and now - other.at < 300ms { other.signal <= chosen.signal }
      }
  }

  heard = @signals(now, beacon_timeout)
  if heard.is_empty() { return none }
  var untried = heard.entry_list()
  untried.retain(entry => not @failed_at.has(entry.key))
  if untried.is_empty() { return heard.keys().min_by(point => @failed_at[point]) }
  untried.min_by(entry => -entry.value.signal)?.key
}

fn Tablet.signals(self, now: Duration, lifetime: Duration) -> Map<PointId, Sighting> {
  claim every point: PointId {
    result.get(point)
      == if @sightings.get(point) is some(sighting) and now - sighting.at < lifetime {
        sighting
      } else {
        none
      }
  }

  var signals = Map<PointId, Sighting>()
  for point, sighting in @sightings {
    if now - sighting.at < lifetime { signals[point] = sighting }
  }

  signals
}

// If `point` doesn't answer, the tablet goes to `fallback` before it tries any other.
fn Tablet.join(edit self, now: Duration, point: PointId, fallback: PointId? = none) {
  @session += 1
  @link = Link {
    point,
    is_connected: false,
    next_hello_at: now,
    give_up_at: now + join_timeout,
    fallback,
  }

  @trail.push_unique(point)
}

fn Tablet.say_hello(edit self, now: Duration, edit out: Outbox) {
  hello = Hello {
    session: @session,
    previous: @trail.filter(point => point != @link?.point),
    next_packet: @inbox.next,
    demand: @demand,
    signals: @signals(now, sighting_lifetime),
  }

  edit link = @link else return
  link.next_hello_at = now + hello_retry
  out.send(:up(@id, link.point, :hello(hello)))
}
