type SmallNumber = Int where 0 <= it <= 7

fn packet(number: Size) -> Packet { Packet { number, due_at: number * 1ms } }

test "a packet waits for the one before it" {
  var inbox = Inbox.new()
  expect inbox.add(packet(1)) and inbox.read() is none
  expect inbox.add(packet(0))
  expect inbox.read() == packet(0) and inbox.read() == packet(1) and inbox.read() is none
}

test "the lesson reads up to the first packet that never came" (arrivals: List<SmallNumber>) {
  var inbox = Inbox.new(), lesson = List<Packet>()
  for position, number in arrivals {
    expect inbox.add(packet(number)) == not arrivals[..position].has(number)
    while inbox.read() is some(next) { lesson.push(next) }
  }

  var expected = List<Packet>()
  while arrivals.any(number => number == expected.size) { expected.push(packet(expected.size)) }
  expect lesson == expected
}
