// The points that share a radio channel. It passes their messages on, and ticks what they have in
// common: the airtime, the reservations and the turns.
import ./air { Air }
import ./airtime { Load, Signal }
import ./client { served_load, sum_of_served_costs }
import ./inbox { Packet }
import ./point { Point, agree_on, compare_all_notes, still_agree }
import ./protocol { ChannelId, Message, Outbox, PeerMessage, PointId, TabletId, Uplink }
import ./reservations { Reservations }
import ./steering { Outlook }
import ./turns { Turns, make_one_move_at_most, only_move_on_air }

// Its methods name a point by its position in `points`.
pub type Channel {
  pub readonly points: List<Point> = [],  // In the scenario's order.
  air: Air = Air.new(),
  reservations: Reservations = Reservations.new(),
  is_steering: Bool,
  turns: Turns = Turns.new(),
}
  claim make_one_move_at_most(@points)

  // A tablet that several of them know counts, and is served, only where it connected last.
  claim every tablet: TabletId { agree_on(@points, tablet) }

pub fn Channel.new(is_steering: Bool = true) -> Channel { Channel { is_steering } }

pub fn Channel.add(edit self, take point: Point) {
  require not point.steering.is_moving()

  tablets = point.clients.keys()
  @points.push(point)
  compare_all_notes(edit @points, tablets)
}

pub spec fn Channel.sum_of_served_costs(self) -> Int {
  @points.sum(point => sum_of_served_costs(point.clients))
}

pub fn Channel.served_load(self) -> Load {
  claim result == @sum_of_served_costs()

  @points.sum(point => served_load(point.clients))
}

pub fn Channel.reboot(edit self, position: Size) {
  forgotten = @points[position].clients.keys()
  @points[position].reboot()
  @reservations.forget_host(@points[position].id)
  compare_all_notes(edit @points, forgotten)
  if @points.size == 1 { @air = Air.new() }  // Otherwise the others are still using it.
}

pub fn Channel.sense_wire(edit self, now: Duration, position: Size, has_wire: Bool) {
  @points[position].sense_wire(now, has_wire)
}

pub fn Channel.hear_tablet(
  edit self,
  now: Duration,
  position: Size,
  tablet: TabletId,
  signal: Signal,
  frame: Uplink,
  edit out: Outbox,
) {
  edit point = @points[position]
  is_joining = frame is :hello(hello) and point.is_new_session(tablet, hello.session)
  point.hear_tablet(now, tablet, signal, frame, edit out)
  if is_joining {
    proof still_agree(@points, old @points, position, [tablet])  // No other tablet is affected.
    compare_all_notes(edit @points, [tablet])
    @reservations.release(tablet)
  } else {
    proof still_agree(@points, old @points, position, [])  // No session has changed.
  }
}

pub fn Channel.hear_server(
  edit self,
  position: Size,
  tablet: TabletId,
  packet: Packet,
  edit out: Outbox,
) {
  @points[position].hear_server(tablet, packet, edit out)
}

pub fn Channel.hear_peer(
  edit self,
  now: Duration,
  position: Size,
  from: PointId,
  message: PeerMessage,
  edit out: Outbox,
) {
  // A reply to an offer never understates the load of the tablets that the channel serves.
  claim if message is :offer(offer) {
    out.since(old out) is [:peer(sender, to, :reply(reply))]
      and (sender, to, reply.move) == (@points[position].id, from, offer.move)
      and reply.load >= @sum_of_served_costs()
  }

  match message {
    :offer(offer) => {
      host = @points[position].id
      reply = @reservations.consider(now, host, from, offer, @served_load())
      out.send(:peer(host, from, :reply(reply)))
    }
    :reply(reply) => @points[position].hear_reply(now, from, reply)
    :cancel(move) => @reservations.cancel(from, move)
    :arrived(tablet, session) => {
      @points[position].hand_over(now, from, tablet, session, edit out)
      proof still_agree(@points, old @points, position, [tablet])  // No other tablet is affected.
      compare_all_notes(edit @points, [tablet])
    }
    :transfer(tablet, packets) => {
      @points[position].take_over(from, tablet, packets)
      proof still_agree(@points, old @points, position, [])  // Only a queue has changed.
    }
  }
}

// If the message is an invitation, the point that it comes from can justify it.
pub spec fn Channel.justifies(
  self,
  now: Duration,
  channel_ids: [ChannelId],
  message: Message,
) -> Bool {
  :down(from, _, :invitation(_)) = message else return true
  any point in @points {
    point.id == from
      and point.steering.justifies(now, point.clients, @sum_of_served_costs(), channel_ids, message)
  }
}

// A point that's off the air sends tablets nothing.
spec fn may_send(now: Duration, points: [Point], message: Message) -> Bool {
  :beacon(from) | :down(from, _, _) = message else return true
  any point in points { point.id == from and point.is_on_air(now) }
}

// They're the same points, and the same ones are on the air.
spec fn have_same_radios(now: Duration, points: [Point], earlier: [Point]) -> Bool {
  points.size == earlier.size and every position, point in points {
    point.id == earlier[position].id and point.is_on_air(now) == earlier[position].is_on_air(now)
  }
}

// A point that's down is off the air and has no tablets, so it does nothing here.
pub fn Channel.tick(edit self, now: Duration, channel_ids: [ChannelId], edit out: Outbox) {
  claim out.extends(old out)
  claim every message in out.since(old out) { @justifies(now, channel_ids, message) }
  claim every message in out.since(old out) { may_send(now, old @points, message) }
  claim Air.transmit.calls.size <= 1  // Each call uses a whole tick of airtime.

  @tick_points(now, edit out)
  if not @points.any(point => point.is_on_air(now)) { return }
  if @is_steering { @steer(now, channel_ids, edit out) }
  @transmit(now, edit out)
}

fn Channel.tick_points(edit self, now: Duration, edit out: Outbox) {
  claim out.adds_no_invitation(old out) and have_same_radios(now, @points, old @points)
  claim only_move_on_air(now, @points)
  claim every message in out.since(old out) { may_send(now, old @points, message) }

  for position in 0..@points.size {
    invariant only_move_on_air(now, @points[..position])

    forgotten = @points[position].tick(now, edit out)
    compare_all_notes(edit @points, forgotten)
  }
}

fn Channel.transmit(edit self, now: Duration, edit out: Outbox) {
  claim out.adds_no_invitation(old out)
  claim every message in out.since(old out) { may_send(now, old @points, message) }
  claim @sum_of_served_costs() == (old self).sum_of_served_costs()
  claim @points.size == (old @points).size
  claim every position, was in old @points { @points[position].has_only_sent(was) }

  for sent in @air.transmit(now, edit @points) {
    sender = @points[sent.sender].id
    out.send(:down(sender, sent.tablet, :packet(sent.packet)))
    out.note(:used_airtime(sender, sent.micros))
  }
}

fn Channel.steer(edit self, now: Duration, channel_ids: [ChannelId], edit out: Outbox) {
  proved require only_move_on_air(now, @points)
  claim out.extends(old out) and have_same_radios(now, @points, old @points)
  claim every message in out.since(old out) { @justifies(now, channel_ids, message) }
  claim every message in out.since(old out) { may_send(now, old @points, message) }

  if not @turns.has_work(now, @points) { return }  // Adding up the load takes time.
  @turns.tick(now, edit @points, Outlook { served_load: @served_load(), channel_ids }, edit out)
}
