// Pieces together each handover for the report. The outcome comes from the tablet's own notes,
// since the point that invited it may have missed the answer, or rebooted.
import ./protocol { Answer, Invitation, MoveId, PointId, Session, TabletId }

// An invitation, or a tablet's own search after it lost its point.
pub data Handover {
  at: Duration,
  tablet: TabletId,
  from: PointId,
  session: Session,  // The one that the tablet had there.
  invitation: Invitation?,
  progress: Progress,
  forwarded: Size = 0,  // Packets that `from` sent after it.
}

pub type Progress =
  | unanswered
  | refused
  | joining(since: Duration)
  | joined(PointId, took: Duration)

pub table Outcome | text: Str {
  moved           | "moved"
  refused         | "refused"
  unanswered      | "no answer"
  went_back       | "failed, went back"
  went_elsewhere  | "failed, went elsewhere"
  reconnected     | "lost point, reconnected"
  searching       | "still searching"
}

pub fn Handover.outcome(self) -> Outcome {
  match @progress {
    :unanswered => :unanswered
    :refused => :refused
    :joining(_) => :searching
    :joined(_, _) if @invitation is none => :reconnected
    :joined(point, _) if point == @invitation?.target => :moved
    :joined(point, _) => if point == @from { :went_back } else { :went_elsewhere }
  }
}

type Row = index of Handovers.rows

pub type Handovers {
  pub readonly rows: List<Handover> = [],  // In the order that they began.
  by_move: Map<(PointId, MoveId), Row> = Map(),
  departures: Map<TabletId, List<Row>> = Map(),  // The rows in which each really left, in order.
}

pub fn Handovers.new() -> Handovers { Handovers {} }

fn Handovers.add(edit self, handover: Handover) -> Row {
  @rows.push(handover)
  Row.at(@rows, @rows.size - 1)
}

// Repeats of an invitation share a row.
pub fn Handovers.invited(
  edit self,
  at: Duration,
  from: PointId,
  tablet: TabletId,
  invitation: Invitation,
) {
  if @by_move.has((from, invitation.move)) { return }
  session = invitation.session
  row = @add(Handover { at, tablet, from, session, invitation, progress: :unanswered })
  @by_move[(from, invitation.move)] = row
}

pub fn Handovers.answered(edit self, at: Duration, from: PointId, move: MoveId, answer: Answer) {
  row = @by_move[(from, move)]
  match answer {
    :no => @rows[row].progress = :refused
    :yes => {
      @rows[row].progress = :joining(at)
      @departures.get_or_insert(@rows[row].tablet, []).push(row)
    }
  }
}

pub fn Handovers.lost_point(
  edit self,
  at: Duration,
  tablet: TabletId,
  from: PointId,
  session: Session,
) {
  row = @add(Handover { at, tablet, from, session, invitation: none, progress: :joining(at) })
  @departures.get_or_insert(tablet, []).push(row)
}

pub fn Handovers.connected(edit self, at: Duration, tablet: TabletId, point: PointId) {
  // A tablet's first connection isn't a handover.
  row = @departures.get(tablet)?.last() else return
  if @rows[row].progress is :joining(since) { @rows[row].progress = :joined(point, at - since) }
}

// A row covers the session that the tablet left, and each one that it tried before it next
// connected. A point that only heard one of those tries may send packets on too, but it has no row.
pub fn Handovers.forwarded(
  edit self,
  from: PointId,
  tablet: TabletId,
  session: Session,
  count: Size,
) {
  departures = @departures.get(tablet) else return
  row = departures.last_where(each => @rows[each].session <= session) else return
  if @rows[row].from == from { @rows[row].forwarded += count }
}
