const west = PointId(0)
const east = PointId(1)

// A point at 60% offers a tablet that costs 28.5%. An idle neighbor has room for two of those.
fn Reservations.reply(
  edit self,
  now: Duration,
  source: PointId,
  tablet: Int,
  move: Int,
) -> (Bool, Int) {
  estimate = Estimate {
    demand: 12_000,
    source_signal: -50,
    target_signal: -50,
    source_load: 600_000,
    target_load: 0,
  }

  offer = Offer { move: MoveId(move), tablet: TabletId(tablet), estimate }
  reply = @consider(now, source, offer, client_load: 1_000)
  (reply.is_accepted, reply.load)
}

test "offers from several points can't count on the same room" {
  var reservations = Reservations.new()
  expect reservations.reply(0s, west, tablet: 1, move: 1) == (true, 1_000)
  expect reservations.reply(0s, west, tablet: 1, move: 1) == (true, 1_000)
  expect reservations.reply(0s, east, tablet: 2, move: 1) == (true, 286_000)
  expect reservations.reply(999ms, west, tablet: 3, move: 2) == (false, 571_000)
  expect reservations.reply(1s, west, tablet: 3, move: 3) == (true, 1_000)
}

test "canceling frees only that move's room" {
  var reservations = Reservations.new()
  _ = reservations.reply(0s, west, tablet: 1, move: 2)
  reservations.cancel(west, MoveId(1))
  reservations.cancel(east, MoveId(2))
  expect reservations.reply(0s, east, tablet: 2, move: 3) == (true, 286_000)
  reservations.cancel(west, MoveId(2))
  expect reservations.reply(0s, east, tablet: 2, move: 4) == (true, 1_000)
}
