const west = PointId(0)
const east = PointId(1)
const here = PointId(2)

// A point at 60% offers a tablet that costs 28.5%. An idle neighbor has room for two of those.
const estimate = Estimate {
  demand: 12_000,
  source_signal: -50,
  target_signal: -50,
  source_load: 600_000,
  target_load: 0,
}

fn Reservations.reply(
  edit self,
  now: Duration,
  source: PointId,
  tablet: Int,
  move: Int,
) -> (Bool, Int) {
  offer = Offer { move: MoveId(move), tablet: TabletId(tablet), estimate }
  reply = @consider(now, here, source, offer, client_load: 1_000)
  (reply.is_accepted, reply.load)
}

test "offers from several points can't count on the same room" {
  var reservations = Reservations.new()
  expect reservations.reply(0s, west, tablet: 1, move: 1) == (true, 1_000)
  expect reservations.reply(0s, west, tablet: 1, move: 1) == (true, 1_000)
  expect reservations.reply(0s, east, tablet: 2, move: 1) == (true, 286_000)
  expect reservations.reply(999ms, west, tablet: 3, move: 2) == (false, 571_000)
  expect reservations.reply(1s, west, tablet: 3, move: 3) == (true, 1_000)
}

test "canceling frees only that move's room" {
  var reservations = Reservations.new()
  _ = reservations.reply(0s, west, tablet: 1, move: 2)
  reservations.cancel(west, MoveId(1))
  reservations.cancel(east, MoveId(2))
  expect reservations.reply(0s, east, tablet: 2, move: 3) == (true, 286_000)
  reservations.cancel(west, MoveId(2))
  expect reservations.reply(0s, east, tablet: 2, move: 4) == (true, 1_000)
}

type Source = Int where 0 <= it <= 1
type Move = Int where 0 <= it <= 2
type Step = offer(Source, Move, is_busy: Bool) | cancel(Source, Move) | arrive(Source, Move) | wait

// Several moves are of the same tablet, from one source or from both.
fn tablet_of(source: Source, move: Move) -> TabletId { TabletId((source + move) / 2) }

// The wire may repeat and reorder these steps in any way. Once a source has been told yes, it may
// invite its tablet, whatever it's told later.
test "every reply counts each other tablet that may still come, and no more" (steps: List<Step>) {
  var reservations = Reservations.new(), now = 0s
  var agreed_at = Map<(Source, Move), Duration>()
  for step in steps {
    match step {
      :offer(source, move, is_busy) => {
        tablet = tablet_of(source, move)
        client_load = if is_busy { 900_000 } else { 1_000 }
        offer = Offer { move: MoveId(move), tablet, estimate }
        reply = reservations.consider(now, here, PointId(source), offer, client_load)
        coming = agreed_at.keys().map(((s, m)) => tablet_of(s, m)).filter(other => other != tablet)
        expect Set.of(coming).size * 285_000 <= reply.load - client_load <= coming.size * 285_000
        expect reply.is_accepted == (reply.load + 285_000 + 20_000 <= 600_000)
        if reply.is_accepted { agreed_at[(source, move)] = now }
      }
      :cancel(source, move) => {
        reservations.cancel(PointId(source), MoveId(move))
        agreed_at.swap_remove((source, move))
      }
      :arrive(source, move) => {
        reservations.release(tablet_of(source, move))
        agreed_at.retain(((s, m), _) => tablet_of(s, m) != tablet_of(source, move))
      }
      :wait => {
        now += 500ms
        agreed_at.retain((_, at) => now - at < 1s)
      }
    }
  }
}

test "a move within the channel is agreed however full that is, and reserves nothing" {
  var reservations = Reservations.new()
  within = Estimate {
    ..estimate,
    source_signal: -70,
    source_load: 2_000_000,
    target_load: 1_592_000,
    is_within_channel: true,
  }

  offer = Offer { move: MoveId(1), tablet: TabletId(1), estimate: within }
  expect reservations.consider(0s, here, west, offer, client_load: 2_000_000).is_accepted
  expect reservations.reply(0s, east, tablet: 2, move: 1) == (true, 1_000)
}
