// Shares a point's airtime among its tablets. Each gets equal time and not an equal number of
// packets, so a distant tablet slows only itself.
import ./airtime { packet_micros }
import ./client { Client, Clients, sum_of_costs }
import ./inbox { Packet }
import ./protocol { TabletId }

pub const tick = 1ms

pub data Transmission { tablet: TabletId, packet: Packet, micros: Int }

// This is start-time fair queuing. A tablet's turn is put back by the airtime that it uses, and one
// that was idle rejoins the line at the current turn, with nothing saved up.
pub type Channel {
  spent: Size = 0,  // The microseconds that have gone toward a packet that isn't finished.
  current_turn: Int = 0,
}
  claim @spent < 1_947  // No more can be saved up than the slowest packet takes.

pub fn Channel.new() -> Channel { Channel {} }

// Uses one tick of airtime, and returns the packets that were finished in it.
pub fn Channel.transmit(edit self, now: Duration, edit clients: Clients) -> List<Transmission> {
  // Every packet is paid for, out of 1,000 microseconds a tick.
  claim result.sum(sent => sent.micros) + @spent <= old @spent + 1000
  claim every sent in result {
    (old clients).get(sent.tablet) is some(client) and sent.micros == packet_micros(client.signal)
  }

  // Only the tablets' queues and turns change.
  claim sum_of_costs(clients) == sum_of_costs(old clients)
  claim every tablet, was in old clients {
    clients.get(tablet) is some(client)
      and identical(client, Client { ..was, queue: client.queue, turn: client.turn })
  }

  var finished = List<Transmission>()
  @spent += tick.micros()
  while next_in_line(now, clients) is some(next) {
    if next.micros > @spent { return finished }
    @spent -= next.micros

    edit client = clients[next.tablet]
    @current_turn = max(@current_turn, client.turn)
    client.turn = @current_turn + next.micros
    client.queue.mark_sent(now, next.packet)
    finished.push(next)
  }

  @spent = 0  // Idle time can't be used later.
  finished
}

fn next_in_line(now: Duration, clients: Clients) -> Transmission? {
  var next: Transmission? = none, earliest_turn = Int.max_value()
  for tablet, client in clients {
    if client.turn < earliest_turn and client.queue.next_to_send(now) is some(packet) {
      next = Transmission { tablet, packet, micros: packet_micros(client.signal) }
      earliest_turn = client.turn
    }
  }

  next
}
