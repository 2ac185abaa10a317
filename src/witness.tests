// Watches every message of a trial, and holds each invitation to the rules. It sees no node's
// state.
import ./protocol { Invitation, MoveId, Outbox, PointId, Session, TabletId }

data Asking { move: MoveId, at: Duration }

pub type Witness { last_asked: Map<(PointId, TabletId, Session), Asking> = Map() }

pub fn Witness.new() -> Witness { Witness {} }

pub fn Witness.watch(edit self, now: Duration, out: Outbox) {
  for note in out.notes {
    if note is :rebooted(point) { @see_reboot(now, point) }
  }

  for message in out.messages {
    if message is :down(from, tablet, :invitation(invitation)) {
      @check_not_pestered(now, from, tablet, invitation)
    }
  }
}

// A point can't remember the answer that it was still waiting for.
fn Witness.see_reboot(edit self, now: Duration, point: PointId) {
  @last_asked.retain(((asker, _, _), asking) => asker != point or now - asking.at > 200ms)
}

// A tablet that says yes starts a new session. So one that's asked twice in a session didn't.
fn Witness.check_not_pestered(
  edit self,
  now: Duration,
  from: PointId,
  tablet: TabletId,
  invitation: Invitation,
) {
  key = (from, tablet, invitation.session)
  if @last_asked.get(key) is some(last) {
    if last.move == invitation.move {
      expect now - last.at < 200ms
      return
    }

    expect now - last.at >= 10s
  }

  @last_asked[key] = Asking { move: invitation.move, at: now }
}
