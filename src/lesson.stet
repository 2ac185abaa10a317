// When a tablet's lesson wants each packet. Here and elsewhere, a time counts from the run's start.
import ./airtime { Demand, packet_bits }
import ./inbox { Packet }

// A lesson asks for packets at a steady rate, from when it opens until it closes.
pub data Lesson { demand: Demand, opens_at: Duration, closes_at: Duration }
  where opens_at <= closes_at

pub fn Lesson.demand_at(self, now: Duration) -> Demand {
  if @opens_at <= now < @closes_at { @demand } else { 0 }
}

// A packet is due once the lesson has asked for all of its bits. A kbit/s is a bit a millisecond.
pub fn Lesson.packets_due(self, now: Duration) -> Size {
  (now.clamp(@opens_at, @closes_at) - @opens_at).ms() * @demand / packet_bits
}

pub fn Lesson.packet(self, number: Size) -> Packet {
  require @demand > 0

  Packet { number, due_at: @opens_at + ((number + 1) * packet_bits).ceil_div(@demand) * 1ms }
}

test "a lesson asks for nothing before it opens or after it closes" {
  lesson = Lesson { demand: 1_200, opens_at: 1s, closes_at: 3s }
  expect [999ms, 1s, 2_999ms, 3s].map(now => lesson.demand_at(now)) == [0, 1_200, 1_200, 0]
  expect [0s, 1_009ms, 1_010ms, 3s, 9s].map(now => lesson.packets_due(now)) == [0, 0, 1, 200, 200]
}

test "a packet is counted from the moment that it's due" (demand: Demand, number: u16) {
  if demand == 0 { return }
  lesson = Lesson { demand, opens_at: 1s, closes_at: 1000h }
  due_at = lesson.packet(number).due_at
  expect lesson.packets_due(due_at - 1ms) <= number < lesson.packets_due(due_at)
}

test "a lesson may close as it opens" {
  lesson = Lesson { demand: 1_200, opens_at: 1s, closes_at: 1s }
  expect lesson.demand_at(1s) == 0 and lesson.packets_due(2s) == 0
}
