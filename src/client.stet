// What a point knows about each tablet that it serves.
import ./airtime { Demand, Load, Signal, cost }
import ./protocol { PointId, Session, Sighting, TabletId }
import ./queue { Queue }

pub data Client {
  session: Session,
  demand: Demand,
  signal: Signal,                           // As this point hears the tablet.
  signals: Map<PointId, Sighting> = Map(),  // As the tablet hears each point.
  heard_at: Duration = 0s,
  queue: Queue = Queue.new(),
  joined_at: Duration = 0s,
  awaited: List<PointId> = [],  // The points that have yet to hand over its queue.
  turn: Int = 0,                // Its place in the line for airtime.
}

pub type Clients = Map<TabletId, Client>

pub spec fn sum_of_costs(clients: Clients) -> Int {
  clients.values().sum(client => cost(client.demand, client.signal))
}

pub fn total_load(clients: Clients) -> Load {
  claim result == sum_of_costs(clients)

  var load = 0
  for _, client in clients { load += cost(client.demand, client.signal) }
  load
}
