import ./airtime { Demand }

const west = PointId(0)
const east = PointId(1)
const here = PointId(2)

// A point at 60% offers a tablet that costs 28.5%. An idle neighbor has room for two of those.
const estimate = Estimate {
  demand: 12_000,
  source_signal: -50,
  target_signal: -50,
  source_load: 600_000,
  target_load: 0,
}

fn Reservations.reply(
  edit self,
  now: Duration,
  source: PointId,
  tablet: Int,
  move: Int,
) -> (Bool, Int) {
  offer = Offer { move: MoveId(move), tablet: TabletId(tablet), estimate }
  reply = @consider(now, here, source, offer, served_load: 1_000)
  (reply.is_accepted, reply.load)
}

test "offers from several points can't count on the same room" {
  var reservations = Reservations.new()
  expect reservations.reply(0s, west, tablet: 1, move: 1) == (true, 1_000)
  expect reservations.reply(0s, west, tablet: 1, move: 1) == (true, 1_000)
  expect reservations.reply(0s, east, tablet: 2, move: 1) == (true, 286_000)
  expect reservations.reply(999ms, west, tablet: 3, move: 2) == (false, 571_000)
  expect reservations.reply(1s, west, tablet: 3, move: 3) == (true, 1_000)
}

test "canceling frees only that move's room" {
  var reservations = Reservations.new()
  _ = reservations.reply(0s, west, tablet: 1, move: 2)
  reservations.cancel(west, MoveId(1))
  reservations.cancel(east, MoveId(2))
  expect reservations.reply(0s, east, tablet: 2, move: 3) == (true, 286_000)
  reservations.cancel(west, MoveId(2))
  expect reservations.reply(0s, east, tablet: 2, move: 4) == (true, 1_000)
}

type Source = Int where 0 <= it <= 1
type Move = Int where 0 <= it <= 2
type Step = offer(Source, Move, is_busy: Bool) | cancel(Source, Move) | arrive(Source, Move) | wait

// Several moves are of the same tablet, from one source or from both.
fn tablet_of(source: Source, move: Move) -> TabletId { TabletId((source + move) / 2) }

// The wire may repeat and reorder these steps in any way. Once a source has been told yes, it may
// invite its tablet, whatever it's told later.
test "every reply counts each other tablet that may still come, and no more" (steps: List<Step>) {
  var reservations = Reservations.new(), now = 0s
  var agreed_at = Map<(Source, Move), Duration>()
  for step in steps {
    match step {
      :offer(source, move, is_busy) => {
        tablet = tablet_of(source, move)
        served_load = if is_busy { 900_000 } else { 1_000 }
        offer = Offer { move: MoveId(move), tablet, estimate }
        reply = reservations.consider(now, here, PointId(source), offer, served_load)
        coming = agreed_at.keys().map(((s, m)) => tablet_of(s, m)).filter(other => other != tablet)
        expect Set.of(coming).size * 285_000 <= reply.load - served_load <= coming.size * 285_000
        expect reply.is_accepted == (reply.load + 285_000 + 20_000 <= 600_000)
        if reply.is_accepted { agreed_at[(source, move)] = now }
      }
      :cancel(source, move) => {
        reservations.cancel(PointId(source), MoveId(move))
        agreed_at.swap_remove((source, move))
      }
      :arrive(source, move) => {
        reservations.release(tablet_of(source, move))
        agreed_at.retain(((s, m), _) => tablet_of(s, m) != tablet_of(source, move))
      }
      :wait => {
        now += 500ms
        agreed_at.retain((_, at) => now - at < 1s)
      }
    }
  }
}

test "a move within the channel is agreed however full that is, and reserves nothing" {
  var reservations = Reservations.new()
  within = Estimate {
    ..estimate,
    source_signal: -70,
    source_load: 2_000_000,
    target_load: 1_592_000,
    is_within_channel: true,
  }

  offer = Offer { move: MoveId(1), tablet: TabletId(1), estimate: within }
  expect reservations.consider(0s, here, west, offer, served_load: 2_000_000).is_accepted
  expect reservations.reply(0s, east, tablet: 2, move: 1) == (true, 1_000)
}

// A weak tablet, which needs no margin and may come from a quiet channel.
fn weak_offer(tablet: Int, demand: Demand, source_load: Load) -> Offer {
  weak = Estimate { ..estimate, demand, source_signal: -76, source_load }
  Offer { move: MoveId(tablet), tablet: TabletId(tablet), estimate: weak }
}

// The first tablet would cost 28.5%, and the second 22.8%.
test "an offer may spoil an agreed move only if it's from over 50%, and that one isn't" {
  (first_load, second_load, is_accepted) = each(
    (500_000, 900_000, true),
    (500_001, 900_000, false),
    (300_000, 513_001, true),
    (300_000, 513_000, false),  // The first tablet counts, so this load wouldn't fall.
  )

  var reservations = Reservations.new()
  expect reservations.consider(0s, here, west, weak_offer(1, 12_000, first_load), 0).is_accepted
  reply = reservations.consider(0s, here, east, weak_offer(2, 9_600, second_load), 0)
  expect reply.is_accepted == is_accepted and reply.load == 285_000
}

test "a quiet channel's offer still waits for another's that it would spoil" {
  (second_load, is_accepted) = each((500_000, false), (500_001, true))
  var reservations = Reservations.new()
  expect reservations.consider(0s, here, west, weak_offer(1, 1_200, 100_000), 0).is_accepted
  expect reservations.consider(0s, here, east, weak_offer(2, 9_600, second_load), 0).is_accepted
    == is_accepted
}

type Percent = Int where 0 <= it <= 150
type Mbps = Int where 1 <= it <= 20

test "the tablets that are agreed to fit together, whether they come from busy channels or quiet" (
  own_percent: Percent,
  offers: List<(Mbps, Percent)>,
) {
  var reservations = Reservations.new(), load = own_percent * 5_000
  for tablet, (mbps, percent) in offers {
    offer = weak_offer(tablet, mbps * 1_000, percent * 10_000)
    reply = reservations.consider(0s, here, west, offer, own_percent * 5_000)
    expect reply.load == load
    if not reply.is_accepted { continue }
    load += mbps * 23_750
    expect load <= 1_000_000 and load < percent * 10_000
  }
}
