// The neighbor's side of a handover. A channel sets airtime aside for each tablet that one of its
// points agrees to take, so that several busy points can't all count on the same room.
import ./airtime { Load, cost }
import ./plan { Estimate, Plan }
import ./protocol { MoveId, Offer, PointId, Reply, TabletId }

// Longer than a move can take, so this only ends a reservation whose source has gone quiet.
const lifetime = 1s

// `host` is the point that agreed.
data Reservation { host: PointId, tablet: TabletId, estimate: Estimate, until: Duration }

fn Reservation.load(self) -> Load { @estimate.target_cost() }

// Whether the move is worth making, if this channel ends up with `total`, this tablet included.
fn Reservation.helps(self, total: Load) -> Bool {
  Plan.of(Estimate { ..@estimate, target_load: total - @load() }) is not none
}

// A busy channel's move doesn't wait for a quiet one's, even if it spoils it. The quiet one's
// invitation stands, as the reply that it got justifies it.
fn Reservation.outranks(self, other: Reservation) -> Bool {
  other.estimate.is_source_quiet() and not @estimate.is_source_quiet()
}

// A source may act on any acceptance that it was sent, so no later offer ends a reservation, even
// a repeat that's refused.
pub type Reservations { by_move: Map<(PointId, MoveId), Reservation> = Map() }

pub fn Reservations.new() -> Reservations { Reservations {} }

// The source could only guess at this channel's load, so the rule is applied again with the real
// one. The moves that are already agreed have to stay worthwhile too, as their invitations are
// going out, unless this one outranks them.
pub fn Reservations.consider(
  edit self,
  now: Duration,
  host: PointId,
  source: PointId,
  offer: Offer,
  served_load: Load,
) -> Reply {
  claim result.move == offer.move

  // The reply counts every other tablet that's been agreed to, whichever channel it's from.
  claim result.load
    == served_load
      + (old @by_move).values()
        .filter(earlier => now < earlier.until and earlier.tablet != offer.tablet)
        .sum(earlier => cost(earlier.estimate.demand, earlier.estimate.target_signal))

  // It only takes another channel's tablet if it would stay below that one's load, and within its
  // airtime.
  claim if result.is_accepted and not offer.estimate.is_within_channel {
    load_after = result.load + cost(offer.estimate.demand, offer.estimate.target_signal)
    load_after < offer.estimate.source_load and load_after <= 1_000_000
  }

  // Agreements with quiet channels only take room. They never hold up a busy channel's move that's
  // allowed at the load in the reply.
  claim if offer.estimate.source_load > 500_000
      and not offer.estimate.is_within_channel
      and every _, earlier in old @by_move {
        now >= earlier.until or earlier.estimate.source_load <= 500_000
      } {
    result.is_accepted
      == (Plan.of(Estimate { ..offer.estimate, target_load: result.load }) is not none)
  }

  @by_move.retain((_, reservation) => now < reservation.until)
  others = @by_move.values().filter(reservation => reservation.tablet != offer.tablet)
  load = served_load + others.sum(reservation => reservation.load())

  // Such a move only lowers the load, so it needs no room.
  if offer.estimate.is_within_channel { return Reply { move: offer.move, is_accepted: true, load } }

  wanted = Reservation {
    host,
    tablet: offer.tablet,
    estimate: offer.estimate,
    until: now + lifetime,
  }

  total = load + wanted.load()
  is_accepted =
    wanted.helps(total) and others.all(earlier => wanted.outranks(earlier) or earlier.helps(total))
  if is_accepted { @by_move[(source, offer.move)] = wanted }
  Reply { move: offer.move, is_accepted, load }
}

pub fn Reservations.release(edit self, tablet: TabletId) {
  @by_move.retain((_, reservation) => reservation.tablet != tablet)
}

pub fn Reservations.cancel(edit self, source: PointId, move: MoveId) {
  @by_move.swap_remove((source, move))
}

pub fn Reservations.forget_host(edit self, host: PointId) {
  @by_move.retain((_, reservation) => reservation.host != host)
}
