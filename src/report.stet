// Writes the report of a run.
import unicode { Align }
import ./airtime { Load, one_percent }
import ./handovers { Handover, Outcome }
import ./journal { Journal, Service, sample_count, sample_time }
import ./protocol { PointId }
import ./scenario { Scenario, TabletSetup }

const blank = "-"

pub fn write(scenario: Scenario, journal: Journal) -> Text {
  var sections: List<Text> = [
    summary(scenario, journal),
    tablet_section(scenario, journal),
    handover_section(scenario, journal),
    refusal_section(scenario, journal),
    point_section(scenario, journal),
  ]

  if not scenario.channels.is_empty() { sections.push(channel_section(scenario, journal)) }
  sections.push(load_section(scenario, journal))
  sections.join("\n")
}

fn summary(scenario: Scenario, journal: Journal) -> Text {
  tablets = scenario.tablets.size.with_noun("tablet", "tablets")
  points = scenario.points.size.with_noun("point", "points")
  delivered = journal.tablets.sum(service => service.delivered)
  due = journal.tablets.sum(service => service.due)
  """
    {tablets} and {points} for {scenario.duration.seconds()} s, with seed {scenario.seed}.
    Packets delivered: {delivered} of {due} ({share(delivered, due)}).
    Handovers: {handover_totals(journal.handovers.rows)}.

    """
}

fn handover_totals(handovers: [Handover]) -> Text {
  var totals = List<Text>()
  for outcome in Outcome.all {
    count = handovers.count(handover => handover.outcome() == outcome)
    if count > 0 { totals.push("{count} {outcome.text}") }
  }

  if totals.is_empty() { "none" } else { totals.join("; ") }
}

fn tablet_section(scenario: Scenario, journal: Journal) -> Text {
  rows = List.filled_by(
    scenario.tablets.size,
    id => tablet_row(scenario, scenario.tablets[id], journal.tablets[id]),
  )

  headings = "Tablet|Point|dBm|kbit/s|Packets|Served|Mean delay|Worst delay|Copies dropped"
  section("TABLETS", headings, rows, left_columns: [0, 1])
}

fn tablet_row(scenario: Scenario, setup: TabletSetup, service: Service) -> List<Text> {
  [
    setup.name,
    if service.point is some(point) { point_name(scenario, point) } else { blank },
    if service.signal is some(signal) { "{signal}" } else { blank },
    "{setup.lesson.demand}",
    "{service.delivered}/{service.due}",
    share(service.delivered, service.due),
    if service.mean_delay_ms() is some(mean) { "{mean} ms" } else { blank },
    if service.due > 0 { "{service.worst_delay.ms()} ms" } else { blank },
    "{service.duplicates}",
  ]
}

fn handover_section(scenario: Scenario, journal: Journal) -> Text {
  rows = journal.handovers.rows.map(handover => handover_row(scenario, handover))
  headings = "Time|Tablet|From|Invited to|dBm|Busier load|Outcome|Joined|Took|Forwarded"
  section("HANDOVERS", headings, rows, left_columns: [1, 2, 3, 6, 7])
}

fn handover_row(scenario: Scenario, handover: Handover) -> List<Text> {
  var row = List<Text>()
  row.push(seconds(handover.at, 3))
  row.push(scenario.tablets[Int(handover.tablet)].name)
  row.push(point_name(scenario, handover.from))
  if handover.invitation is some(invitation) {
    estimate = invitation.plan.estimate
    row.push(point_name(scenario, invitation.target))
    row.push("{estimate.target_signal}")
    row.push("{percent(estimate.peak_before())} -> {percent(estimate.peak_after())}")
  } else {
    row.grow_by(3, blank)
  }

  row.push(handover.outcome().text)
  if handover.progress is :joined(point, took) {
    row.append([point_name(scenario, point), "{took.ms()} ms"])
  } else {
    row.grow_by(2, blank)
  }

  row.push(forwarded_cell(handover))
  row
}

// Once the tablet has joined a point, the count is part of the outcome, so it's shown even if
// it's 0. Until then it's blank, like Joined and Took. But the old point may forward packets for a
// tablet that never gets its welcome, and those have to show in the row too (rule 6).
fn forwarded_cell(handover: Handover) -> Text {
  has_count = handover.progress is :joined(_, _) or handover.forwarded > 0
  if has_count { "{handover.forwarded}" } else { blank }
}

fn refusal_section(scenario: Scenario, journal: Journal) -> Text {
  var rows = List<List<Text>>()
  for id, usage in journal.points {
    for tablet, refusals in usage.refusals {
      name = scenario.tablets[Int(tablet)].name
      rows.push([scenario.points[id], name, "{refusals.count}", seconds(refusals.until, 1)])
    }
  }

  section("LEARNED", "Point|Tablet|Refusals|Left alone until", rows, left_columns: [0, 1])
}

fn point_section(scenario: Scenario, journal: Journal) -> Text {
  var rows = List<List<Text>>()
  for id, usage in journal.points {
    rows.push([
      scenario.points[id],
      "{tablet_count(journal, PointId(id))}",
      percent(usage.peak_load),
      percent(usage.load_samples[sample_count - 1]),
      share(usage.airtime_micros, scenario.duration.micros()),
      "{usage.reboots}",
    ])
  }

  headings = "Point|Tablets|Peak load|Final load|Airtime used|Reboots"
  section("POINTS", headings, rows, left_columns: [0])
}

fn channel_section(scenario: Scenario, journal: Journal) -> Text {
  var rows = List<List<Text>>()
  for id, channel in scenario.channels {
    airtime_micros = channel.points.sum(point => journal.points[Int(point)].airtime_micros)
    rows.push([
      channel.name,
      "{channel.points.size}",
      "{channel.points.sum(point => tablet_count(journal, point))}",
      percent(journal.channels[id].peak),
      percent(journal.channels[id].latest),
      share(airtime_micros, scenario.duration.micros()),
    ])
  }

  headings = "Channel|Points|Tablets|Peak load|Final load|Airtime used"
  section("CHANNELS", headings, rows, left_columns: [0])
}

fn tablet_count(journal: Journal, point: PointId) -> Int {
  journal.tablets.count(service => service.point == point)
}

fn load_section(scenario: Scenario, journal: Journal) -> Text {
  times = List.filled_by(sample_count, sample => seconds(sample_time(scenario, sample), 1))
  var rows = List<List<Text>>()
  for id, usage in journal.points {
    rows.push([scenario.points[id]] + usage.load_samples.map(load => percent(load)))
  }

  section("LOAD OVER TIME", "Point|" + times.join("|"), rows, left_columns: [0])
}

fn section(title: Str, headings: Str, rows: [List<Text>], left_columns: [Int]) -> Text {
  if rows.is_empty() { return "{title}\nNone.\n" }
  header: List<Text> = headings.split('|').map(heading => Text(heading))
  alignments = List.filled_by(header.size, column => if left_columns.has(column) {
    Align.left
  } else {
    Align.right
  })

  "{title}\n{unicode.format_table([header] + rows, alignments)}"
}

fn point_name(scenario: Scenario, point: PointId) -> Text { scenario.points[Int(point)] }

fn seconds(time: Duration, places: u8) -> Text { "{time.float_seconds().to_fixed(places)} s" }

fn percent(load: Load) -> Text { "{(load + one_percent / 2) / one_percent}%" }

// This rounds down, so that 100.0% means all.
fn share(part: Int, whole: Int) -> Text {
  if whole == 0 { return blank }
  tenths = part * 1000 / whole
  "{tenths / 10}.{tenths % 10}%"
}

test share {
  9_999, 10_000 => "99.9%"
  3, 3          => "100.0%"
  0, 0          => "-"
}
