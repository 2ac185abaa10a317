// Watches every message of a trial, and holds each invitation to the rules. It sees no node's
// state.
import ./airtime { Signal }
import ./protocol { Invitation, MoveId, Outbox, PointId, Session, TabletId }
import ./scenario { Scenario }

data Asking { move: MoveId, at: Duration }

pub type Witness {
  scenario: Scenario,
  last_asked: Map<(PointId, TabletId, Session), Asking> = Map(),
}

pub fn Witness.new(take scenario: Scenario) -> Witness {
  scenario.events.sort_by(event => event.at)
  Witness { scenario }
}

// Where the scenario has put the tablet at that time.
fn Witness.real_signal(self, at: Duration, tablet: TabletId, point: PointId) -> Signal? {
  var signal = @scenario.tablets[Int(tablet)].position.signals.get(point)
  for event in @scenario.events {
    if event.at <= at and event.change is :walk(walker, position) and walker == tablet {
      signal = position.signals.get(point)
    }
  }

  signal
}

pub fn Witness.watch(edit self, now: Duration, out: Outbox) {
  for note in out.notes {
    if note is :rebooted(point) { @see_reboot(now, point) }
  }

  for message in out.messages {
    if message is :down(from, tablet, :invitation(invitation)) {
      @check_signals(now, from, tablet, invitation)
      @check_not_pestered(now, from, tablet, invitation)
    }
  }
}

// A point can't remember the answer that it was still waiting for.
fn Witness.see_reboot(edit self, now: Duration, point: PointId) {
  @last_asked.retain(((asker, _, _), asking) => asker != point or now - asking.at > 200ms)
}

// The tablet really had both of the estimate's signals in the last 300ms.
fn Witness.check_signals(
  self,
  now: Duration,
  from: PointId,
  tablet: TabletId,
  invitation: Invitation,
) {
  estimate = invitation.plan.estimate
  lately = List.filled_by(300, age => now - age * 1ms)
  expect estimate.target_signal >= -75 and invitation.target != from
  expect lately.any(at => @real_signal(at, tablet, invitation.target) == estimate.target_signal)
  expect lately.any(at => @real_signal(at, tablet, from) == estimate.source_signal)
}

// A tablet that says yes starts a new session. So one that's asked twice in a session didn't.
fn Witness.check_not_pestered(
  edit self,
  now: Duration,
  from: PointId,
  tablet: TabletId,
  invitation: Invitation,
) {
  key = (from, tablet, invitation.session)
  if @last_asked.get(key) is some(last) {
    if last.move == invitation.move {
      expect now - last.at < 200ms
      return
    }

    expect now - last.at >= 10s
  }

  @last_asked[key] = Asking { move: invitation.move, at: now }
}
