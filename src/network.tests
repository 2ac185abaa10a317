import ./inbox { Packet }
import ./trial { position }

const tablet = TabletId(0)
const near = PointId(0)
const deaf = PointId(1)
const far = PointId(2)

// Sends packets 0 to 999 at once, and returns each one that arrives, with the time.
fn wire_arrivals(conditions: Conditions) -> List<(Int, Duration)> {
  var network = Network.new(1, conditions, 1), arrivals = List<(Int, Duration)>()
  for number in 0..1000 {
    network.send(0s, :from_server(near, tablet, Packet { number, due_at: 0s }))
  }

  for ms in 1..100 {
    for message in network.take_arrivals(ms * 1ms) {
      if message is :from_server(_, _, packet) { arrivals.push((packet.number, ms * 1ms)) }
    }
  }

  arrivals
}

test "a clean wire delivers everything once, in order and after its delay" {
  expect wire_arrivals(Conditions {}) == List.filled_by(1000, number => (number, 2ms))
  expect wire_arrivals(Conditions { wire_delay_ms: 0 }).all(((_, at)) => at == 1ms)
}

test "a bad wire loses, repeats and reorders" {
  expect 650 < wire_arrivals(Conditions { wire_loss_percent: 30 }).size < 750
  expect wire_arrivals(Conditions { wire_repeat_percent: 100 }).size == 2000

  jittered = wire_arrivals(Conditions { wire_jitter_ms: 5 })
  expect jittered.size == 1000 and not jittered.map(((number, _)) => number).is_sorted()
  expect jittered[0].1 == 2ms and jittered[999].1 == 7ms
}

test "the radio only carries frames within range, and a path may be one way" {
  var network = Network.new(3, Conditions {}, 1)
  network.place(tablet, position([-50, -70], unheard_by: [Int(deaf)]))
  expect [near, deaf, far].map(point => network.carry_down(point, tablet)) == [true, true, false]
  expect [near, deaf, far].map(point => network.carry_up(tablet, point)) == [-50, none, none]
  expect network.carry_beacon(deaf) == [(tablet, -70)]

  network.place(tablet, position([]))
  expect network.carry_beacon(deaf) == [] and network.signal(tablet, near) is none
}

test "a jammed radio carries nothing" {
  var network = Network.new(1, Conditions { radio_loss_percent: 100 }, 1)
  network.place(tablet, position([-50]))
  expect network.carry_beacon(near) == [] and network.carry_up(tablet, near) is none
  expect not network.carry_down(near, tablet)
}
