// Runs the nodes a tick at a time, and carries their messages over the simulated network.
import ./air { tick }
import ./channel { Channel }
import ./network { Network }
import ./point { Point }
import ./protocol { ChannelId, Message, Outbox, PointId, TabletId }
import ./scenario { Change, Event, Scenario }
import ./server { Stream }
import ./tablet { Tablet }

// When a point's troubles end. If two overlap, the later end counts.
data Outage { down_until: Duration = 0s, unplugged_until: Duration = 0s }

pub type Simulation {
  pub readonly now: Duration = 0s,  // The time of the next step.
  pub readonly channels: List<Channel>,
  pub readonly tablets: List<Tablet>,
  pub readonly network: Network,
  channel_ids: List<ChannelId>,  // For each point, as is its position among that channel's.
  positions: List<Size>,
  streams: List<Stream>,
  outages: List<Outage>,
  events: Deque<Event>,  // Those still to come, in order.
}
  // Each point is where these lists say that it is.
  claim @positions.size == @channel_ids.size
  claim every id, channel_id in @channel_ids {
    @channels.get(Int(channel_id)) is some(channel)
      and channel.points.get(@positions[id])?.id == PointId(id)
  }

pub fn Simulation.new(scenario: Scenario) -> Simulation {
  setups = scenario.tablets
  wire_delay = scenario.conditions.longest_wire_delay()
  var network = Network.new(scenario.points.size, scenario.conditions, scenario.seed)
  for id, setup in setups { network.place(TabletId(id), setup.position) }

  channel_ids = scenario.channel_ids()
  var channels = List<Channel>(), positions = List<Size>()
  for id, channel_id in channel_ids {
    channels.grow_to(Int(channel_id) + 1, Channel.new(scenario.is_steering))
    edit channel = channels[Int(channel_id)]
    positions.push(channel.points.size)
    channel.add(Point.new(PointId(id)))
  }

  Simulation {
    channels,
    channel_ids,
    positions,
    tablets: List.filled_by(
      setups.size,
      id => Tablet.new(TabletId(id), setups[id].lesson, setups[id].attitude),
    ),
    streams: List.filled_by(
      setups.size,
      id => Stream.new(TabletId(id), setups[id].lesson, wire_delay),
    ),
    network,
    outages: List.filled(scenario.points.size, Outage {}),
    events: Deque.of(scenario.events.sorted_by(event => event.at)),
  }
}

pub fn Simulation.point(self, id: PointId) -> read Point {
  (channel, position) = @locate(id)
  @channels[channel].points[position]
}

pub fn Simulation.channel_of(self, point: PointId) -> read Channel {
  @channels[Int(@channel_ids[Int(point)])]
}

// The point's channel, and its position there.
fn Simulation.locate(self, point: PointId) -> (Int, Size) {
  (Int(@channel_ids[Int(point)]), @positions[Int(point)])
}

// Whichever node sent an invitation, the point that it comes from can justify it.
spec fn are_justified(
  now: Duration,
  channels: [Channel],
  channel_ids: [ChannelId],
  out: Outbox,
) -> Bool {
  every message in out.messages {
    if message is :down(_, _, :invitation(_)) {
      any channel in channels { channel.justifies(now, channel_ids, message) }
    }
  }
}

// Runs one tick, and returns all that the nodes sent and noted in it.
pub fn Simulation.step(edit self) -> Outbox {
  claim are_justified(old @now, @channels, @channel_ids, result)

  var out = Outbox {}
  while @events.first() is some(event) and event.at <= @now {
    @apply(@events.remove(0).change, edit out)
  }

  for id in 0..@positions.size {
    (channel, position) = @locate(PointId(id))
    @channels[channel].sense_wire(@now, position, @is_wired(PointId(id)))
  }

  for message in @network.take_arrivals(@now) { @deliver(message, edit out) }
  for edit stream in @streams { stream.tick(@now, edit out) }
  for id in 0..@channels.size {
    invariant are_justified(@now, @channels[..id], @channel_ids, out)

    @channels[id].tick(@now, @channel_ids, edit out)
  }

  for edit tablet in @tablets { tablet.tick(@now, edit out) }
  for message in out.messages {
    if @can_leave(message) { @network.send(@now, message) }
  }

  @now += tick
  out
}

fn Simulation.apply(edit self, change: Change, edit out: Outbox) {
  match change {
    :reboot(point, downtime) => {
      edit outage = @outages[Int(point)]
      outage.down_until = max(outage.down_until, @now + downtime)
      (channel, position) = @locate(point)
      @channels[channel].reboot(position)
      out.note(:rebooted(point))
    }
    :unplug(point, downtime) => {
      edit outage = @outages[Int(point)]
      outage.unplugged_until = max(outage.unplugged_until, @now + downtime)
    }
    :walk(tablet, position) => @network.place(tablet, position)
  }
}

fn Simulation.is_up(self, point: PointId) -> Bool { @now >= @outages[Int(point)].down_until }

fn Simulation.is_wired(self, point: PointId) -> Bool {
  @is_up(point) and @now >= @outages[Int(point)].unplugged_until
}

fn Simulation.is_on_air(self, point: PointId) -> Bool {
  @is_up(point) and @point(point).is_on_air(@now)
}

// A point needs its wire as it sends a message, and as one arrives for it.
fn Simulation.can_leave(self, message: Message) -> Bool {
  if message is :peer(from, _, _) | :to_server(from, _) { @is_wired(from) } else { true }
}

fn Simulation.deliver(edit self, message: Message, edit out: Outbox) {
  claim out.adds_no_invitation(old out)

  match message {
    :beacon(from) => for (to, signal) in @network.carry_beacon(from) {
      @tablets[Int(to)].hear_beacon(@now, from, signal)
    }
    :up(from, to, frame) => if @is_on_air(to) and @network.carry_up(from, to) is some(signal) {
      (channel, position) = @locate(to)
      @channels[channel].hear_tablet(@now, position, from, signal, frame, edit out)
    }
    :down(from, to, frame) => if @network.carry_down(from, to) {
      @tablets[Int(to)].receive(@now, from, frame, edit out)
    }
    :peer(from, to, content) => if @is_wired(to) {
      (channel, position) = @locate(to)
      @channels[channel].hear_peer(@now, position, from, content, edit out)
    }
    :to_server(from, status) => @streams[Int(status.tablet)].receive(@now, from, status, edit out)
    :from_server(to, tablet, packet) => if @is_wired(to) {
      (channel, position) = @locate(to)
      @channels[channel].hear_server(position, tablet, packet, edit out)
    }
  }
}
