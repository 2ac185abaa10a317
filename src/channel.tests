import ./airtime { Signal }

type Signals = List<Signal> where 1 <= it.size <= 6

// A client with more packets than a test has time for.
fn busy_client(signal: Signal) -> Client {
  var client = Client { session: 1, demand: 50_000, signal }
  for number in 0..1000 { client.queue.add(Packet { number, due_at: 0s }) }
  client
}

// Returns the airtime that each tablet got. Every packet is confirmed at once.
fn Channel.run(edit self, edit clients: Clients, ticks: Size) -> List<Int> {
  var used = List.filled(clients.size, 0)
  for _ in 0..ticks {
    for sent in @transmit(0s, edit clients) {
      used[Int(sent.tablet)] += sent.micros
      clients[sent.tablet].queue.drop_before(sent.packet.number + 1)
    }
  }

  used
}

test "busy tablets fill the channel, in shares equal to within a packet" (signals: Signals) {
  var clients = Clients(), channel = Channel.new()
  for id, signal in signals { clients[TabletId(id)] = busy_client(signal) }
  used = channel.run(edit clients, 100)
  expect 100_000 - 1_947 < used.sum() <= 100_000
  expect used.all(one => used.all(other => one - other <= 1_947))
}

test "neither an idle channel nor a late tablet saves up airtime" {
  var clients = Clients(), channel = Channel.new()
  _ = channel.run(edit clients, 100)
  clients[TabletId(0)] = busy_client(-50)
  expect channel.run(edit clients, 57) == [200 * 285]
  clients[TabletId(1)] = busy_client(-50)
  expect channel.run(edit clients, 57) == [100 * 285, 100 * 285]
}
