// The packets that a point holds for one tablet, by number.
import ./inbox { Packet }

const retry_delay = 10ms

type Slot =
  | missing
  | held(Packet, send_at: Duration)
  | received  // The tablet has it, but lacks an earlier one.

// The slots are for the numbers from `first` on. The tablet has every packet before that.
pub type Queue { pub readonly first: Size = 0, slots: Deque<Slot> = Deque() }

pub fn Queue.new() -> Queue { Queue {} }

pub fn Queue.end(self) -> Size { @first + @slots.size }

// Ignores a packet that the queue or the tablet already has.
pub fn Queue.add(edit self, packet: Packet) {
  if packet.number < @first { return }
  while @end() <= packet.number { @slots.push_back(:missing) }
  edit slot = @slots[packet.number - @first]
  if slot is :missing { slot = :held(packet, 0s) }
}

pub fn Queue.drop_before(edit self, next_packet: Size) {
  while @first < next_packet and @slots.pop_front() is not none { @first += 1 }
  @first = max(@first, next_packet)
}

pub fn Queue.mark_received(edit self, number: Size) {
  if edit @slots.get(number - @first) is some(slot) { slot = :received }
}

// The earliest packet that hasn't been sent, or whose receipt is overdue.
pub fn Queue.next_to_send(self, now: Duration) -> Packet? {
  for slot in @slots {
    if slot is :held(packet, send_at) and send_at <= now { return packet }
  }

  none
}

// The packet stays in the queue until its receipt comes.
pub fn Queue.mark_sent(edit self, now: Duration, packet: Packet) {
  @slots[packet.number - @first] = :held(packet, now + retry_delay)
}

// The packets that the tablet isn't known to have.
pub fn Queue.packets(self) -> List<Packet> {
  @slots.filter_map(slot => if slot is :held(packet, _) { packet } else { none })
}

// The numbers before `end` that never reached the queue.
pub fn Queue.missing(self) -> List<Size> {
  var numbers = List<Size>()
  for position, slot in @slots {
    if slot is :missing { numbers.push(@first + position) }
  }

  numbers
}
