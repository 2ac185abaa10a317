// Puts a tablet's packets back in order for its lesson.

// A tablet's packets are numbered from 0. `due_at` is when the lesson asked for this one.
pub data Packet { number: Size, due_at: Duration }

pub type Inbox {
  pub readonly next: Size = 0,  // The number that the lesson will read next.
  waiting: Map<Size, Packet> = Map(),
  history: ProofOnly<List<Packet>> = proof_only([]),  // All that the lesson has read.
}
  claim every number, packet in @waiting { packet.number == number and number >= @next }

  // The lesson has read packets 0, 1, 2 and so on: in order, with none repeated or skipped.
  claim @history.size == @next
  claim every position, packet in @history { packet.number == position }

pub fn Inbox.new() -> Inbox { Inbox {} }

// Returns false for a duplicate, which is dropped.
pub fn Inbox.add(edit self, packet: Packet) -> Bool {
  claim result == (packet.number >= @next and not (old @waiting).has(packet.number))
  claim if result { @waiting.get(packet.number) == packet }
  claim every number, kept in old @waiting { @waiting.get(number) == kept }
  claim @history == old @history

  if packet.number < @next or @waiting.has(packet.number) { return false }
  @waiting[packet.number] = packet
  true
}

// Gives the lesson its next packet, if that has arrived.
pub fn Inbox.read(edit self) -> Packet? {
  claim result == (old @waiting).get(old @next)
  claim @history == if result is some(packet) { old @history + [packet] } else { old @history }
  claim every number, kept in old @waiting { number == old @next or @waiting.get(number) == kept }

  packet = try @waiting.swap_remove(@next)
  @next += 1
  @history = proof_only(@history + [packet])
  packet
}
