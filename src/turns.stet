// Decides whose move is next on a channel, as its points make only one at a time.
//
// When any of the points wants a turn, they each get one, from the first to the last. A turn lasts
// until the point's move ends, or takes no time if it has none to make.
import ./point { Point }
import ./protocol { Message, Outbox }
import ./steering { Outlook }

pub type Turns {
  // While turns are under way, the position of the point that's to get the next one.
  next: Size? = none,
}

pub fn Turns.new() -> Turns { Turns {} }

// If this is false, `tick` would do nothing.
pub fn Turns.has_work(self, now: Duration, points: [Point]) -> Bool {
  @next is not none or points.any(point => point.steering.is_moving() or wants_a_turn(now, point))
}

// Carries on with the move that's under way, or else gives out turns until a point starts one.
pub fn Turns.tick(
  edit self,
  now: Duration,
  edit points: [Point],
  outlook: Outlook,
  edit out: Outbox,
) {
  proved require make_one_move_at_most(points) and only_move_on_air(now, points)
  claim make_one_move_at_most(points)
  claim out.extends(old out) and differ_only_in_steering(points, old points)
  claim every message in out.since(old out) { is_proper(now, points, outlook, message) }

  if points.find_where(point => point.steering.is_moving()) is some(position) {
    return steer(now, edit points, position, outlook, edit out)
  }

  for _ in 0..points.size {  // No point gets two turns in a tick.
    if not @has_turn_to_give(now, points) { return }
    position = @next else 0
    @next = if position + 1 < points.size { position + 1 } else { none }
    if points[position].is_on_air(now) { steer(now, edit points, position, outlook, edit out) }
    if points[position].steering.is_moving() { return }
  }
}

fn Turns.has_turn_to_give(self, now: Duration, points: [Point]) -> Bool {
  @next is not none or points.any(point => wants_a_turn(now, point))
}

fn wants_a_turn(now: Duration, point: Point) -> Bool {
  point.is_on_air(now) and point.steering.wants_a_turn(now)
}

fn steer(now: Duration, edit points: [Point], position: Size, outlook: Outlook, edit out: Outbox) {
  proved require position < points.size and points[position].is_on_air(now)
  proved require every other, point in points {
    other == position or not point.steering.is_moving()
  }

  claim out.extends(old out) and differ_only_in_steering(points, old points)
  claim every other, point in points { other == position or not point.steering.is_moving() }
  claim every message in out.since(old out) { is_proper(now, points, outlook, message) }
  claim points[position].steering.is_moving() or out.adds_no_invitation(old out)

  points[position].steer(now, outlook, edit out)
}

pub spec fn make_one_move_at_most(points: [Point]) -> Bool {
  points.count(point => point.steering.is_moving()) <= 1
}

pub spec fn only_move_on_air(now: Duration, points: [Point]) -> Bool {
  every point in points {
    if point.steering.is_moving() { point.is_on_air(now) }
  }
}

spec fn differ_only_in_steering(points: [Point], earlier: [Point]) -> Bool {
  points.size == earlier.size
    and every position, point in points { point.differs_only_in_steering(earlier[position]) }
}

// The message is for a neighbor, or else it's an invitation from a point that's on the air and can
// justify it.
spec fn is_proper(now: Duration, points: [Point], outlook: Outlook, message: Message) -> Bool {
  :down(from, _, :invitation(_)) = message else return message is :peer(_, _, _)
  any point in points {
    point.id == from
      and point.is_on_air(now)
      and point.steering.justifies(
        now, point.clients, outlook.served_load, outlook.channel_ids, message,
      )
  }
}
