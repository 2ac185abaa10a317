// What the nodes say to one another. They share nothing else, and any message may be lost.
import ./airtime { Demand, Load, Signal }
import ./inbox { Packet }
import ./plan { Estimate, Plan }

pub type PointId = distinct Int
pub type TabletId = distinct Int
pub type ChannelId = distinct Int

// A tablet counts its attempts to connect. Whoever hears of two believes the higher, so a late
// message can't undo a move.
pub type Session = Size

// A point numbers the moves that it starts.
pub type MoveId = distinct Int

// The last beacon that a tablet heard from a point.
pub data Sighting { signal: Signal, at: Duration }

// A tablet sends this to join a point, and keeps sending it for as long as it stays. It holds all
// that the point needs to know, so a point that has rebooted can carry on from the next one.
pub data Hello {
  session: Session,
  previous: List<PointId> = [],  // The other points that may hold its queue.
  next_packet: Size,
  demand: Demand,
  signals: Map<PointId, Sighting>,  // The points whose beacons the tablet hears.
}

pub data Invitation { move: MoveId, session: Session, target: PointId, plan: Plan }
pub type Answer = yes | no

// By radio, from a tablet to a point.
pub type Uplink = hello(Hello) | receipt(number: Size, next_packet: Size) | answer(MoveId, Answer)

// By radio, from a point to a tablet.
pub type Downlink = welcome(Session) | packet(Packet) | invitation(Invitation)

// By wire, from a point to the lesson server: this tablet is here, and it has every packet before
// `next_packet`. The point lacks those in `missing`, and all from `end` on.
pub data Status {
  tablet: TabletId,
  session: Session,
  next_packet: Size,
  missing: List<Size>,
  end: Size,
}

pub data Offer { move: MoveId, tablet: TabletId, estimate: Estimate }

// `load` is the served load of the neighbor's channel, plus the other tablets that it has agreed to
// take. It doesn't count this one.
pub data Reply { move: MoveId, is_accepted: Bool, load: Load }

// By wire, from one point to another.
pub type PeerMessage =
  | offer(Offer)
  | reply(Reply)
  | cancel(MoveId)
  | arrived(TabletId, Session)  // This tablet is mine now, so send me its queue.
  | transfer(TabletId, List<Packet>)

pub type Message =
  | beacon(from: PointId)
  | up(from: TabletId, to: PointId, Uplink)
  | down(from: PointId, to: TabletId, Downlink)
  | peer(from: PointId, to: PointId, PeerMessage)
  | to_server(from: PointId, Status)
  | from_server(to: PointId, TabletId, Packet)

// What a node writes down for the report. No node reads these.
pub type Note =
  | connected(TabletId, PointId)
  | lost_point(TabletId, PointId, Session)
  | invited(PointId, TabletId, Invitation)
  | answered(TabletId, PointId, MoveId, Answer)
  | delivered(TabletId, Packet)
  | duplicate(TabletId)
  | forwarded(from: PointId, TabletId, Session, count: Size)  // The session that it had at `from`.
  | rebooted(PointId)
  | used_airtime(PointId, micros: Int)

pub data Outbox { messages: List<Message> = [], notes: List<Note> = [] }

pub fn Outbox.send(edit self, take message: Message) { @messages.push(message) }
pub fn Outbox.note(edit self, take note: Note) { @notes.push(note) }

// For claims about what a call sends: it leaves the `earlier` messages alone, and adds these.
pub spec fn Outbox.extends(self, earlier: Outbox) -> Bool {
  @messages.size >= earlier.messages.size
    and identical(@messages[..earlier.messages.size], earlier.messages[..])
}

pub spec fn Outbox.since(self, earlier: Outbox) -> [Message] {
  @messages[min(earlier.messages.size, @messages.size)..]
}

pub spec fn Outbox.adds_no_invitation(self, earlier: Outbox) -> Bool {
  @extends(earlier)
    and every message in @since(earlier) { message is not :down(_, _, :invitation(_)) }
}

pub spec fn Outbox.adds_nothing_for_tablets(self, earlier: Outbox) -> Bool {
  @extends(earlier)
    and every message in @since(earlier) { message is not :beacon(_) | :down(_, _, _) }
}
