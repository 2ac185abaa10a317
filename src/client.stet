// What a point knows about each of its tablets, and the two loads that they add up to.
//
// The *known load* counts all of them. It's a point's own figure in the report. The *served load*
// leaves out those that have moved on to another point of the channel, so a channel's points can
// add theirs up and count each tablet once. That's the channel's load, which decides every move.
import ./airtime { Demand, Load, Signal, cost }
import ./protocol { PointId, Session, Sighting, TabletId }
import ./queue { Queue }

pub data Client {
  session: Session,
  demand: Demand,
  signal: Signal,                           // As this point hears the tablet.
  signals: Map<PointId, Sighting> = Map(),  // As the tablet hears each point.
  heard_at: Duration = 0s,
  queue: Queue = Queue.new(),
  joined_at: Duration = 0s,
  awaited: List<PointId> = [],  // The points that have yet to hand over its queue.
  place_in_line: Int = 0,       // The lowest gets airtime first.
  has_moved_on: Bool = false,   // Another point on the channel knows it by a newer session.
}

pub type Clients = Map<TabletId, Client>

pub spec fn sum_of_known_costs(clients: Clients) -> Int {
  clients.values().sum(client => cost(client.demand, client.signal))
}

pub fn known_load(clients: Clients) -> Load {
  claim result == sum_of_known_costs(clients)

  var load = 0
  for _, client in clients { load += cost(client.demand, client.signal) }
  load
}

pub spec fn sum_of_served_costs(clients: Clients) -> Int {
  clients.values()
    .sum(client => if client.has_moved_on { 0 } else { cost(client.demand, client.signal) })
}

pub fn served_load(clients: Clients) -> Load {
  claim result == sum_of_served_costs(clients)

  var load = 0
  for _, client in clients {
    if not client.has_moved_on { load += cost(client.demand, client.signal) }
  }

  load
}
