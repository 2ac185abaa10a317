// The points that share a radio channel, and what they have in common.
import ./air { Air }
import ./airtime { Signal }
import ./inbox { Packet }
import ./point { Point }
import ./protocol { Message, Outbox, PeerMessage, PointId, TabletId, Uplink }

// Its methods name a point by its position in `points`.
pub type Channel {
  pub readonly points: List<Point> = [],  // In the scenario's order.
  air: Air = Air.new(),
}

pub fn Channel.new() -> Channel { Channel {} }

pub fn Channel.add(edit self, take point: Point) { @points.push(point) }

pub fn Channel.reboot(edit self, position: Size) {
  @points[position].reboot()
  if @points.size == 1 { @air = Air.new() }  // Otherwise the others are still using it.
}

pub fn Channel.sense_wire(edit self, now: Duration, position: Size, has_wire: Bool) {
  @points[position].sense_wire(now, has_wire)
}

pub fn Channel.hear_tablet(
  edit self,
  now: Duration,
  position: Size,
  tablet: TabletId,
  signal: Signal,
  frame: Uplink,
  edit out: Outbox,
) {
  @points[position].hear_tablet(now, tablet, signal, frame, edit out)
}

pub fn Channel.hear_server(
  edit self,
  position: Size,
  tablet: TabletId,
  packet: Packet,
  edit out: Outbox,
) {
  @points[position].hear_server(tablet, packet, edit out)
}

pub fn Channel.hear_peer(
  edit self,
  now: Duration,
  position: Size,
  from: PointId,
  message: PeerMessage,
  edit out: Outbox,
) {
  @points[position].hear_peer(now, from, message, edit out)
}

// If the message is an invitation, the point that it comes from can justify it.
pub spec fn Channel.justifies(self, now: Duration, message: Message) -> Bool {
  :down(from, _, :invitation(_)) = message else return true
  any point in @points {
    point.id == from and point.steering.justifies(now, point.clients, message)
  }
}

// A point that's down is off the air and has no tablets, so it does nothing here.
pub fn Channel.tick(edit self, now: Duration, edit out: Outbox) {
  claim out.extends(old out)
  claim every message in out.since(old out) { @justifies(now, message) }
  claim Air.transmit.calls.size <= 1  // Each call uses a whole tick of airtime.

  // A point that's off the air sends tablets nothing.
  claim every message in out.since(old out) {
    if message is :beacon(from) | :down(from, _, _) {
      any point in old @points { point.id == from and point.is_on_air(now) }
    }
  }

  for edit point in @points { point.tick(now, edit out) }
  if not @points.any(point => point.is_on_air(now)) { return }
  for sent in @air.transmit(now, edit @points) {
    sender = @points[sent.sender].id
    out.send(:down(sender, sent.tablet, :packet(sent.packet)))
    out.note(:used_airtime(sender, sent.micros))
  }
}
