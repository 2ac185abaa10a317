// Keeps the points of a channel agreed on where each tablet is. They overhear one another, so they
// know at once where it connected last.
part of point

// The tablet has moved on from just those points that know it by an older session than another
// does.
pub spec fn agree_on(points: [Point], tablet: TabletId) -> Bool {
  every point in points {
    if point.clients.get(tablet) is some(client) {
      client.has_moved_on == any other in points { other.knows_newer(tablet, client.session) }
    }
  }
}

spec fn Point.knows_newer(self, tablet: TabletId, session: Session) -> Bool {
  @clients.get(tablet) is some(client) and client.session > session
}

// Call this whenever one of the points gets a new session from these tablets, or drops them.
pub fn compare_all_notes(edit points: [Point], tablets: [TabletId]) {
  proved require every tablet: TabletId { tablets.has(tablet) or agree_on(points, tablet) }
  claim every tablet: TabletId { agree_on(points, tablet) }
  claim every position, was in old points { points[position].differs_only_in_clients(was) }

  for done, next in tablets {
    invariant every tablet: TabletId { tablets[done..].has(tablet) or agree_on(points, tablet) }

    compare_notes(edit points, next)
  }
}

fn compare_notes(edit points: [Point], tablet: TabletId) {
  claim agree_on(points, tablet)
  claim every position, was in old points { points[position].has_only_overheard(was, tablet) }

  var newest: Session = 0, place_in_line = 0
  for position, point in points {
    invariant every other in points[..position] { not other.knows_newer(tablet, newest) }
    invariant newest == 0
      or any other in points[..position] { other.clients.get(tablet)?.session == newest }

    client = point.clients.get(tablet) else continue
    newest = max(newest, client.session)
    place_in_line = max(place_in_line, client.place_in_line)
  }

  for edit point in points { point.overhear(tablet, newest, place_in_line) }
}

// `newest` is the tablet's newest session on this channel.
fn Point.overhear(edit self, tablet: TabletId, newest: Session, place_in_line: Int) {
  claim @has_only_overheard(old self, tablet)
  claim if @clients.get(tablet) is some(client) { client.has_moved_on == (client.session < newest) }

  edit client = @clients.get(tablet) else return
  client.has_moved_on = client.session < newest
  client.place_in_line = place_in_line
}

// Nothing has changed but whether that tablet has moved on, and its place in the line.
spec fn Point.has_only_overheard(self, earlier: Point, tablet: TabletId) -> Bool {
  @differs_only_in_clients(earlier) and every id: TabletId {
    if id == tablet and earlier.clients.get(id) is some(was) {
      @clients.get(id) is some(client) and identical(client, Client {
        ..was,
        has_moved_on: client.has_moved_on,
        place_in_line: client.place_in_line,
      })
    } else {
      identical(@clients.get(id), earlier.clients.get(id))
    }
  }
}

// What one point learns of some tablets doesn't bear on the others.
pub proof fn still_agree(points: [Point], earlier: [Point], changed: Size, tablets: [TabletId]) {
  require points.size == earlier.size and changed < points.size
  require every position, point in points {
    position == changed or identical(point, earlier[position])
  }

  require every tablet: TabletId { agree_on(earlier, tablet) }
  require every tablet: TabletId {
    tablets.has(tablet) or points[changed].knows_as_before(earlier[changed], tablet)
  }

  claim every tablet: TabletId { tablets.has(tablet) or agree_on(points, tablet) }
}

// It knows the tablet by the same session, and whether that has moved on hasn't changed.
spec fn Point.knows_as_before(self, earlier: Point, tablet: TabletId) -> Bool {
  @clients.get(tablet)?.session == earlier.clients.get(tablet)?.session
    and @clients.get(tablet)?.has_moved_on == earlier.clients.get(tablet)?.has_moved_on
}
