// Runs a scenario, and gathers what happened from the nodes' notes.
import ./airtime { Load, Signal }
import ./handovers { Handovers }
import ./inbox { Packet }
import ./lesson { Lesson }
import ./protocol { Note, PointId, TabletId }
import ./scenario { Scenario }
import ./setbacks { Setback }
import ./simulation { Simulation }

// How many times, evenly spaced, each point's load is recorded.
pub const sample_count = 10

// What one tablet got.
pub type Service {
  pub readonly point: PointId? = none,  // At the end of the run, as is the signal.
  pub readonly signal: Signal? = none,
  pub readonly due: Size = 0,
  pub readonly delivered: Size = 0,
  pub readonly duplicates: Size = 0,
  pub readonly total_delay_ms: Int = 0,
  pub readonly worst_delay: Duration = 0s,  // This covers a packet that's still awaited at the end.
  delays: ProofOnly<List<Duration>> = proof_only([]),  // Of each packet that was delivered.
  final_wait: ProofOnly<Duration> = proof_only(0s),  // For the first one that wasn't.
}
  claim @delivered == @delays.size
  claim @total_delay_ms == @delays.sum(delay => delay.ms())

  // The worst delay is the longest that the lesson waited for any packet.
  claim @worst_delay >= @final_wait and every delay in @delays { @worst_delay >= delay }
  claim @worst_delay == @final_wait or @delays.has(@worst_delay)

fn Service.record_delivery(edit self, now: Duration, packet: Packet) {
  require packet.number == @delivered
  claim @delays == old @delays + [now - packet.due_at] and @final_wait == old @final_wait

  @delivered += 1
  @total_delay_ms += (now - packet.due_at).ms()
  @worst_delay = max(@worst_delay, now - packet.due_at)
  @delays = proof_only(@delays + [now - packet.due_at])
}

fn Service.finish(edit self, now: Duration, lesson: Lesson) {
  claim @due == lesson.packets_due(now) and @delays == old @delays
  claim @final_wait
    == if @delivered < @due {
      max(old @final_wait, now - lesson.packet(@delivered).due_at)
    } else {
      old @final_wait
    }

  @due = lesson.packets_due(now)
  if @delivered < @due {
    wait = now - lesson.packet(@delivered).due_at
    @worst_delay = max(@worst_delay, wait)
    @final_wait = proof_only(max(@final_wait, wait))
  }
}

// In whole milliseconds, rounded down. It's none if nothing was delivered.
pub fn Service.mean_delay_ms(self) -> Int? {
  claim (result is none) == (@delays.size == 0)
  claim if result is some(mean) { mean == @delays.sum(delay => delay.ms()) / @delays.size }

  if @delivered > 0 { @total_delay_ms / @delivered } else { none }
}

// What one point did. The loads are its known loads.
pub data Usage {
  airtime_micros: Int = 0,
  peak_load: Load = 0,
  load_samples: List<Load> = [],
  reboots: Size = 0,
  refusals: Map<TabletId, Setback> = Map(),  // What it has learned by the end.
}

// The served load of one of the channels that the scenario lists.
pub data ChannelLoad { peak: Load = 0, latest: Load = 0 }

pub data Journal {
  tablets: List<Service>,
  points: List<Usage>,
  channels: List<ChannelLoad>,
  handovers: Handovers = Handovers.new(),
}

pub fn Journal.of_run(scenario: Scenario) -> Journal {
  var simulation = Simulation.new(scenario)
  var journal = Journal {
    tablets: List.filled(scenario.tablets.size, Service {}),
    points: List.filled(scenario.points.size, Usage {}),
    channels: List.filled(scenario.channels.size, ChannelLoad {}),
  }

  for sample in 0..sample_count {
    while simulation.now < sample_time(scenario, sample) {
      now = simulation.now
      out = simulation.step()
      for note in out.notes { journal.record(now, note) }
      for id, edit usage in journal.points {
        usage.peak_load = max(usage.peak_load, simulation.point(PointId(id)).known_load)
      }

      for id, edit load in journal.channels {
        load.latest = simulation.channel_of(scenario.channels[id].points[0]).served_load()
        load.peak = max(load.peak, load.latest)
      }
    }

    for id, edit usage in journal.points {
      usage.load_samples.push(simulation.point(PointId(id)).known_load)
    }
  }

  journal.finish(scenario, simulation)
  journal
}

pub fn sample_time(scenario: Scenario, sample: Int) -> Duration {
  scenario.duration * (sample + 1) / sample_count
}

fn Journal.record(edit self, now: Duration, note: Note) {
  match note {
    :delivered(tablet, packet) => @tablets[Int(tablet)].record_delivery(now, packet)
    :duplicate(tablet) => @tablets[Int(tablet)].duplicates += 1
    :used_airtime(point, micros) => @points[Int(point)].airtime_micros += micros
    :rebooted(point) => @points[Int(point)].reboots += 1
    :invited(point, tablet, invitation) => @handovers.invited(now, point, tablet, invitation)
    :answered(_, point, move, answer) => @handovers.answered(now, point, move, answer)
    :lost_point(tablet, point, session) => @handovers.lost_point(now, tablet, point, session)
    :connected(tablet, point) => @handovers.connected(now, tablet, point)
    :forwarded(point, tablet, session, count) => @handovers.forwarded(point, tablet, session, count)
  }
}

fn Journal.finish(edit self, scenario: Scenario, simulation: Simulation) {
  for id, edit usage in @points {
    usage.refusals = simulation.point(PointId(id)).steering.setbacks.refusals
  }

  for id, setup in scenario.tablets {
    edit service = @tablets[id]
    service.point = simulation.tablets[id].connected_point()
    if service.point is some(point) {
      service.signal = simulation.network.signal(TabletId(id), point)
    }

    service.finish(scenario.duration, setup.lesson)
  }
}
