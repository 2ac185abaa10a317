// Compares the printed report with figures that are worked out afresh from a log of the whole run.
import ./airtime { Signal, cost }
import ./plan { Estimate }
import ./protocol { Invitation, MoveId, Note, TabletId }
import ./scenario { ChannelSetup, Event }
import ./trial { Trial, event, position, pupil, school, sharing }
import ./trouble { BadDay, Faults, Layout, NetworkQuality, troubled_school }

// Packets that a point put on the wire for a tablet, which it had last welcomed at `welcomed_ms`.
data Transfer { from: PointId, tablet: TabletId, count: Int, welcomed_ms: Int }

data Log {
  scenario: Scenario,
  notes: List<(Int, Note)> = [],   // By the millisecond, apart from deliveries and airtime.
  delays: List<List<Int>>,         // For each tablet, by packet.
  loads: List<List<Int>>,          // For each point, by millisecond.
  channel_loads: List<List<Int>>,  // For each listed channel, by millisecond.
  transfers: List<Transfer> = [],
  trial: Trial,
}

fn Log.of_run(scenario: Scenario) -> Log {
  var log = Log {
    scenario,
    delays: List.filled(scenario.tablets.size, []),
    loads: List.filled(scenario.points.size, []),
    channel_loads: List.filled(scenario.channels.size, []),
    trial: Trial.new(scenario),
  }

  var welcomes = Map<(PointId, TabletId), Int>()
  for ms in 0..scenario.duration.ms() {
    out = log.trial.step()
    for message in out.messages {
      if message is :down(from, tablet, :welcome(_)) { welcomes[(from, tablet)] = ms }
      if message is :peer(from, _, :transfer(tablet, packets)) and not packets.is_empty() {
        welcomed_ms = welcomes[(from, tablet)]
        log.transfers.push(Transfer { from, tablet, count: packets.size, welcomed_ms })
      }
    }

    for note in out.notes {
      :delivered(tablet, packet) = note else continue
      log.delays[Int(tablet)].push(ms - due_ms(scenario.tablets[Int(tablet)], packet.number))
    }

    for id, edit loads in log.loads {
      loads.push(log.trial.simulation.point(PointId(id)).known_load)
    }

    for id, channel in scenario.channels { log.channel_loads[id].push(load_of(log.trial, channel)) }
  }

  log.notes = log.trial.notes.map(((at, note)) => (at.ms(), note))
  log
}

// Each tablet counts at the point that has its newest session.
fn load_of(trial: Trial, channel: ChannelSetup) -> Int {
  var load = 0
  for id in 0..trial.delivered.size {
    known = channel.points.filter_map(point => {
      client = try trial.simulation.point(point).clients.get(TabletId(id))
      (client.session, cost(client.demand, client.signal))
    })

    load += known.max()?.1 else 0
  }

  load
}

fn due_ms(setup: TabletSetup, number: Int) -> Int {
  setup.lesson.opens_at.ms() + ((number + 1) * 1_500 * 8).ceil_div(setup.lesson.demand)
}

fn Log.due(self, id: Int) -> Int {
  setup = @scenario.tablets[id]
  var count = 0
  while due_ms(setup, count) <= min(setup.lesson.closes_at, @scenario.duration).ms() { count += 1 }
  count
}

fn Log.events(self) -> List<Event> {
  @scenario.events.filter(event => event.at < @scenario.duration).sorted_by(event => event.at)
}

fn Log.name(self, point: PointId) -> Text { @scenario.points[Int(point)] }

fn rounded_percent(load: Int) -> Text { "{(F64(load) / 10_000.0).round()}%" }

fn floored_percent(part: Int, whole: Int) -> Text {
  if whole == 0 { "-" } else { "{(F64(1000 * part / whole) / 10.0).to_fixed(1)}%" }
}

fn Log.tablet_line(self, id: Int) -> Text {
  (setup, delays, due) = (@scenario.tablets[id], @delays[id], @due(id))
  var signals = setup.position.signals, place = "- -"
  for event in @events() {
    if event.change is :walk(tablet, to) and tablet == TabletId(id) { signals = to.signals }
  }

  if @trial.places()[id] is some(point) {
    dbm = signals.get(PointId(point)).map(signal => "{signal}") else "-"
    place = "{@scenario.points[point]} {dbm}"
  }

  var waits = delays
  for number in delays.size..due { waits.push(@scenario.duration.ms() - due_ms(setup, number)) }
  mean = if delays.is_empty() { "-" } else { "{delays.sum() / delays.size} ms" }
  worst = waits.max().map(ms => "{ms} ms") else "-"
  copies = @notes.count(((_, note)) => note == :duplicate(TabletId(id)))
  served = "{delays.size}/{due} {floored_percent(delays.size, due)}"
  "{setup.name} {place} {setup.lesson.demand} {served} {mean} {worst} {copies}"
}

fn Log.point_line(self, id: Int) -> Text {
  tablets = @trial.places().count(place => place == id)
  peak = rounded_percent(@loads[id].max() else 0)
  last = rounded_percent(@loads[id].last() else 0)
  used = floored_percent(@trial.airtime[id], @scenario.duration.micros())
  reboots = @events().count(event => event.change is :reboot(point, _) and point == PointId(id))
  "{@scenario.points[id]} {tablets} {peak} {last} {used} {reboots}"
}

fn Log.channel_line(self, id: Int) -> Text {
  ChannelSetup { name, points } = @scenario.channels[id]
  tablets = @trial.places().count(place => points.any(point => place == Int(point)))
  peak = rounded_percent(@channel_loads[id].max() else 0)
  last = rounded_percent(@channel_loads[id].last() else 0)
  used =
    floored_percent(points.sum(point => @trial.airtime[Int(point)]), @scenario.duration.micros())
  "{name} {points.size} {tablets} {peak} {last} {used}"
}

fn Log.load_line(self, id: Int) -> Text {
  tenths = @loads[id].chunks(@loads[id].size / 10)
  "{@scenario.points[id]} " + tenths.map(loads => rounded_percent(loads[loads.size - 1])).join(" ")
}

// The first note from `start` on that's wanted, with its position.
fn Log.find(self, start: Int, is_wanted: fn(Note) -> Bool) -> Int? {
  start + try @notes[start..].find_where(((_, note)) => is_wanted(note))
}

// All that `from` ever sent on, of what it held from the connection that ended in the note at
// `start` until the tablet's next one. A connection begins with a welcome, a millisecond before its
// note.
fn Log.forwarded(self, start: Int, tablet: TabletId, from: PointId) -> Int {
  (began, _) = @notes[..start].last_where(((_, note)) => note == :connected(tablet, from))
    else panic("a tablet only leaves a point that it has joined")

  next = @find(start, note => note is :connected(joiner, _) and joiner == tablet)
  until = next.map(position => @notes[position].0) else Int.max_value()
  @transfers
    .filter(sent => (sent.from, sent.tablet) == (from, tablet))
    .sum(sent => if began <= sent.welcomed_ms + 1 < until { sent.count } else { 0 })
}

// How it ended for the tablet that left `from` in the note at `start`.
fn Log.journey(self, start: Int, tablet: TabletId, from: PointId, target: PointId?) -> Text {
  forwarded = @forwarded(start, tablet, from)
  arrival = @find(start, note => note is :connected(joiner, _) and joiner == tablet)
    else return if forwarded == 0 {
      "still searching - - -"
    } else {
      "still searching - - {forwarded}"
    }

  (at, :connected(_, point)) = @notes[arrival] else panic("that's what was found")
  outcome = if target is none {
    "lost point, reconnected"
  } else if point == target {
    "moved"
  } else if point == from {
    "failed, went back"
  } else {
    "failed, went elsewhere"
  }

  "{outcome} {@name(point)} {at - @notes[start].0} ms {forwarded}"
}

fn Log.invitation_cells(self, tablet: TabletId, from: PointId, invitation: Invitation) -> Text {
  Estimate { demand, source_signal, target_signal, source_load, target_load, .. } =
    invitation.plan.estimate
  after = max(source_load - cost(demand, source_signal), target_load + cost(demand, target_signal))
  loads = "{rounded_percent(source_load)} -> {rounded_percent(after)}"
  answer = @find(0, note => {
    note is :answered(_, asker, move, _) and (asker, move) == (from, invitation.move)
  })

  ending: Text = match answer {
    none => "no answer - - -"
    some(at) if @notes[at].1 is :answered(_, _, _, :no) => "refused - - -"
    some(at) => @journey(at, tablet, from, invitation.target)
  }

  "{@name(invitation.target)} {target_signal} {loads} {ending}"
}

fn Log.handover_lines(self) -> List<Text> {
  var lines = List<Text>(), moves = Set<(PointId, MoveId)>()
  for position, (ms, note) in @notes {
    (tablet, from, cells) = match note {
      :lost_point(tablet, from, _) =>
        (tablet, from, "- - - {@journey(position, tablet, from, none)}")
      :invited(from, tablet, invitation) if not moves.has((from, invitation.move)) => {
        moves.add((from, invitation.move))
        (tablet, from, @invitation_cells(tablet, from, invitation))
      }
      else => continue
    }

    name = @scenario.tablets[Int(tablet)].name
    lines.push("{ms / 1000}.{(ms % 1000).zero_pad(3)} s {name} {@name(from)} {cells}")
  }

  lines
}

// A section's rows, with one space between their cells.
fn rows(report: Str, title: Str) -> List<Text> {
  (_, some(rest)) = report.cut_text("\n{title}\n") else panic("every section is printed")
  rest.cut_text("\n\n").0.lines()[1..].map(line => line.words().list().join(" "))
}

fn check_report(take scenario: Scenario) -> ignorable Text {
  for id, edit tablet in scenario.tablets { tablet.name = "t{id}" }
  report = write(scenario, Journal.of_run(scenario))
  log = Log.of_run(scenario)
  (tablets, points) = (scenario.tablets.size, scenario.points.size)

  delivered = log.delays.sum(delays => delays.size)
  due = List.filled_by(tablets, id => log.due(id)).sum()
  expect report.lines()[1]
    == "Packets delivered: {delivered} of {due} ({floored_percent(delivered, due)})."
  expect rows(report, "TABLETS") == List.filled_by(tablets, id => log.tablet_line(id))
  expect rows(report, "HANDOVERS") == log.handover_lines()
  expect rows(report, "POINTS") == List.filled_by(points, id => log.point_line(id))
  expect rows(report, "LOAD OVER TIME") == List.filled_by(points, id => log.load_line(id))
  if scenario.channels.is_empty() {
    expect not report.contains("CHANNELS")
  } else {
    expect rows(report, "CHANNELS")
      == List.filled_by(scenario.channels.size, id => log.channel_line(id))
  }

  report
}

// The run ends while the lessons are open, so some tablets are still in trouble.
test "the report agrees with a log of the run whatever goes wrong, with and without shared channels" (
  day: BadDay,
  layout: Layout,
) {
  set_time_limit(120s)
  check_report(Scenario { ..day.scenario(layout.each_way()), duration: 2_500ms })
}

// The tablet walks up to the next point, or back to the one before. The others are then weak, or
// out of range.
data Hop { pause_ms: Millisecond, is_back: Bool, hears_others: Bool, is_unheard: Bool }
type Millisecond = Int where 0 <= it <= 600

// On the slower wires, the server's packets may reach a point long after the tablet has left.
test "each row counts its own move's packets, however soon the tablet moves again or comes back" (
  hops: [Hop; 8],
  network: NetworkQuality,
  is_radio_lossy: Bool,
  seed: Int,
) {
  set_time_limit(120s)
  var scenario = Scenario { ..school([pupil(1_200, [-50])]), conditions: network.conditions, seed }
  scenario.tablets[0].lesson.closes_at = 1h
  if is_radio_lossy { scenario.conditions.radio_loss_percent = 60 }

  var at = 2s, nearest = 0
  for hop in hops {
    at += 500ms + hop.pause_ms * 1ms
    nearest = (nearest + if hop.is_back { 2 } else { 1 }) % 3
    var signals: [Signal?; 3] = if hop.hears_others { [-81; 3] } else { [none; 3] }
    signals[nearest] = -60
    place = position(
      signals,
      unheard_by: if hop.is_unheard and hop.hears_others { [nearest] } else { [] },
    )
    scenario.events.push(event(at, :walk(TabletId(0), place)))
  }

  check_report(Scenario { ..scenario, duration: (at.seconds() + 2) * 1s })
}

test "listing a point as a channel of one only adds a section to the report" (
  faults: Faults,
  network: NetworkQuality,
  seed: Int,
) {
  set_time_limit(120s)
  unlisted = Scenario { ..troubled_school([], faults), conditions: network.conditions, seed }
  listed = Scenario { ..unlisted, channels: sharing([1]) }
  journal = Journal.of_run(listed)
  expect write(listed, journal).replace(channel_section(listed, journal) + "\n", "")
    == write(unlisted, Journal.of_run(unlisted))
}

test "an outage shows in the delays, long after the tablet has caught up" {
  var scenario = school([pupil(1_200, [-50])])
  scenario.events = [
    event(1s, :unplug(PointId(0), 1s)),
    event(3_999ms, :walk(TabletId(0), position([-70]))),
    event(4s, :reboot(PointId(0), 0s)),  // This is too late to count.
  ]

  // The packet that's due at 1s waits for the point's next status, at 2,011ms, and 5ms more.
  expect rows(check_report(scenario), "TABLETS")
    == ["t0 a -70 1200 250/250 100.0% 218 ms 1016 ms 0"]
}

// The second point hears the tablet at 606ms, and asks for its queue.
test "a row counts what was sent on, even if the tablet walked off before its welcome" {
  var scenario = school([pupil(12_000, [-50, -60]), pupil(12_000, [-50])], duration: 1s)
  scenario.events = [event(607ms, :walk(TabletId(0), position([])))]
  expect rows(check_report(scenario), "HANDOVERS")
    == ["0.604 s t0 a b -60 57% -> 29% still searching - - 6"]
}
