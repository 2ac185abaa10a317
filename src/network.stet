// The simulated network: a radio that loses frames, and a wire that loses, repeats, delays and
// reorders messages.
import json { Json }
import random
import ./air { tick }
import ./airtime { Signal }
import ./protocol { Message, PointId, TabletId }

pub type Percent = Int where 0 <= it <= 100
pub type DelayMs = Int where 0 <= it <= 10_000

pub data Conditions {
  radio_loss_percent: Percent = 0,
  wire_loss_percent: Percent = 0,
  wire_repeat_percent: Percent = 0,
  wire_delay_ms: DelayMs = 2,
  wire_jitter_ms: DelayMs = 0,  // Each message takes up to this much longer.
}

Conditions is Json

pub fn Conditions.longest_wire_delay(self) -> Duration { (@wire_delay_ms + @wire_jitter_ms) * 1ms }

// Where a tablet is, as radios see it.
pub data Position {
  signals: Map<PointId, Signal>,
  unheard_by: List<PointId> = [],  // It hears these, but is too quiet for them.
}

data Path { signal: Signal, is_two_way: Bool }

pub type Network {
  conditions: Conditions,
  rng: random.Rng,
  in_range: List<Map<TabletId, Path>>,              // For each point.
  in_flight: Map<Duration, List<Message>> = Map(),  // By when they arrive.
}

pub fn Network.new(point_count: Size, conditions: Conditions, seed: Int) -> Network {
  Network { conditions, rng: random.new(seed), in_range: List.filled(point_count, Map()) }
}

pub fn Network.place(edit self, tablet: TabletId, position: Position) {
  for edit paths in @in_range { paths.swap_remove(tablet) }
  for point, signal in position.signals {
    @in_range[Int(point)][tablet] = Path { signal, is_two_way: not position.unheard_by.has(point) }
  }
}

// Every message takes at least a tick. A radio frame's fate is settled as it arrives, by the
// `carry` methods below.
pub fn Network.send(edit self, now: Duration, take message: Message) {
  match message {
    :beacon(_) | :up(_, _, _) | :down(_, _, _) => @schedule(now + tick, message)
    :peer(_, _, _) | :to_server(_, _) | :from_server(_, _, _) => @send_by_wire(now, message)
  }
}

fn Network.send_by_wire(edit self, now: Duration, take message: Message) {
  if @happens(@conditions.wire_loss_percent) { return }
  if @happens(@conditions.wire_repeat_percent) { @schedule(now + @wire_delay(), message) }
  @schedule(now + @wire_delay(), message)
}

fn Network.wire_delay(edit self) -> Duration {
  max(tick, (@conditions.wire_delay_ms + @rng.between(0, @conditions.wire_jitter_ms)) * 1ms)
}

fn Network.happens(edit self, chance: Percent) -> Bool { @rng.below(100) < chance }

fn Network.schedule(edit self, at: Duration, take message: Message) {
  @in_flight.get_or_insert(at, []).push(message)
}

// Call this at every tick.
pub fn Network.take_arrivals(edit self, now: Duration) -> List<Message> {
  @in_flight.swap_remove(now) else []
}

pub fn Network.signal(self, tablet: TabletId, point: PointId) -> Signal? {
  @in_range[Int(point)].get(tablet)?.signal
}

// Returns the tablets that hear this beacon, and how well.
pub fn Network.carry_beacon(edit self, from: PointId) -> List<(TabletId, Signal)> {
  var listeners = @in_range[Int(from)].map((tablet, path) => (tablet, path.signal))
  listeners.retain(_ => not @happens(@conditions.radio_loss_percent))
  listeners
}

// Returns the signal that the point hears, or none if the frame is lost.
pub fn Network.carry_up(edit self, from: TabletId, to: PointId) -> Signal? {
  path = try @in_range[Int(to)].get(from)
  if path.is_two_way and not @happens(@conditions.radio_loss_percent) { path.signal } else { none }
}

// Returns whether the tablet hears the frame.
pub fn Network.carry_down(edit self, from: PointId, to: TabletId) -> Bool {
  @in_range[Int(from)].has(to) and not @happens(@conditions.radio_loss_percent)
}
