// What a point has learned from the invitations that didn't work out.
import ./protocol { PointId, TabletId }

// How often something has gone wrong, and how long it's to be left alone.
pub data Setback { count: Size = 0, until: Duration = 0s }

table pause_after(count: Size) -> Duration {
  0..=1 => 10s
  2     => 1m
  else  => 10m
}

fn Setback.repeat(edit self, now: Duration) {
  @count += 1
  @until = now + pause_after(@count)
}

pub type Setbacks {
  pub readonly refusals: Map<TabletId, Setback> = Map(),
  failed_moves: Map<(TabletId, PointId), Setback> = Map(),  // By the point that it couldn't join.
}

pub fn Setbacks.new() -> Setbacks { Setbacks {} }

pub fn Setbacks.allows(self, now: Duration, tablet: TabletId, target: PointId) -> Bool {
  has_ended(@refusals.get(tablet), now) and has_ended(@failed_moves.get((tablet, target)), now)
}

fn has_ended(setback: Setback?, now: Duration) -> Bool {
  if setback is some(known) { now >= known.until } else { true }
}

// Ignoring an invitation counts as refusing it.
pub fn Setbacks.add_refusal(edit self, now: Duration, tablet: TabletId) {
  // The tablet isn't to be invited anywhere for the next ten seconds.
  claim every later: Duration {
    every target: PointId {
      if later < now + 10s { not @allows(later, tablet, target) }
    }
  }

  @refusals.get_or_insert(tablet, Setback {}).repeat(now)
}

pub fn Setbacks.forget_refusals(edit self, tablet: TabletId) { @refusals.swap_remove(tablet) }

pub fn Setbacks.add_failed_move(edit self, now: Duration, tablet: TabletId, target: PointId) {
  @failed_moves.get_or_insert((tablet, target), Setback {}).repeat(now)
}
