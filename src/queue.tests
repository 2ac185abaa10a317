type SmallNumber = Int where 0 <= it <= 7
type Step = add(SmallNumber) | receipt(SmallNumber) | drop_before(SmallNumber)

fn packet(number: Size) -> Packet { Packet { number, due_at: number * 1ms } }

test "packets are sent lowest first, and again if no receipt comes" {
  var queue = Queue.new()
  for number in [2, 0] { queue.add(packet(number)) }
  for number in [0, 2] {
    expect queue.next_to_send(1s) == packet(number)
    queue.mark_sent(1s, packet(number))
  }

  queue.add(packet(0))  // A second copy doesn't hurry it.
  expect queue.next_to_send(1_009ms) is none
  expect queue.next_to_send(1_010ms) == packet(0)
  queue.mark_received(0)
  expect queue.next_to_send(1_010ms) == packet(2)
}

test "a queue agrees with plain sets of numbers" (steps: List<Step>) {
  var queue = Queue.new(), added = Set<Int>(), received = Set<Int>(), first = 0, end = 0
  for step in steps {
    match step {
      :add(number) => {
        queue.add(packet(number))
        added.add(number)
        end = max(end, number + 1)
      }
      :receipt(number) => {
        queue.mark_received(number)
        if number < end { received.add(number) }
      }
      :drop_before(number) => {
        queue.drop_before(number)
        first = max(first, number)
        end = max(end, number)
      }
    }

    var held = List<Packet>(), missing = List<Size>()
    for number in first..end {
      if received.has(number) { continue }
      if added.has(number) { held.push(packet(number)) } else { missing.push(number) }
    }

    expect queue.packets() == held and queue.missing() == missing
    expect queue.first == first and queue.end() == end
  }
}
