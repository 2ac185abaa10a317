// The rule that says when a tablet may be invited to move.
import ./airtime { Demand, Load, Signal, cost, one_percent }

const adequate_signal = -75

// A channel that's no busier than this has room to spare, so it only moves weak tablets.
const comfortable_load = 50 * one_percent

// The neighbor has to end up this far below the load that the source had. Without a margin, a small
// change in a signal would send the tablet straight back. A weak tablet needs none, as the signal
// that it leaves isn't adequate.
const margin = 2 * one_percent

// Past this, a channel's tablets would lose some of their lessons to the newcomer.
const full_load = 100 * one_percent

// What a point knows about a tablet of its own (the source's), and a neighbor (the target). The
// loads are those of their channels.
pub data Estimate {
  demand: Demand,
  source_signal: Signal,
  target_signal: Signal,
  source_load: Load,  // This includes the tablet.
  target_load: Load,  // This doesn't.
  is_within_channel: Bool = false,
} where not is_within_channel or target_load == source_load - cost(demand, source_signal)

// A weak tablet's lesson is running on a signal that no tablet would be invited to.
fn Estimate.is_weak(self) -> Bool { @demand > 0 and @source_signal < adequate_signal }

pub fn Estimate.is_source_quiet(self) -> Bool { @source_load <= comfortable_load }

// What the tablet would cost the target.
pub fn Estimate.target_cost(self) -> Load { cost(@demand, @target_signal) }

pub fn Estimate.source_load_after(self) -> Int { @source_load - cost(@demand, @source_signal) }
pub fn Estimate.target_load_after(self) -> Int { @target_load + @target_cost() }

// The load of the busier of the two channels, before and after the move.
pub fn Estimate.peak_before(self) -> Int { max(@source_load, @target_load) }
pub fn Estimate.peak_after(self) -> Int { max(@source_load_after(), @target_load_after()) }

// A tablet that isn't idle frees airtime at the source, so only the target can keep the peak up.
fn Estimate.would_lower_the_peak(self) -> Bool { @target_load_after() < @source_load }

// A move within a channel only has to save airtime, so it passes these two.
fn Estimate.has_room(self) -> Bool { @is_within_channel or @target_load_after() <= full_load }

fn Estimate.has_margin(self) -> Bool {
  @is_within_channel or @target_load_after() + margin <= @source_load
}

// An estimate that justifies a move. Every invitation carries one, so none can break the rule.
pub type Plan { pub readonly estimate: Estimate }
  claim @estimate.target_signal >= -75
  claim lowers_the_busier_load(@estimate)

  // The neighbor's channel has airtime for all of its tablets, with this one, or else it's the
  // source's own and ends up with less to carry.
  claim @estimate.target_load + cost(@estimate.demand, @estimate.target_signal)
    <= if @estimate.is_within_channel { @estimate.source_load - 1 } else { 1_000_000 }

  // Only a weak tablet is moved off a quiet channel, or without the margin.
  claim (@estimate.demand > 0 and @estimate.source_signal < -75)
    or relieves_a_busy_channel(@estimate)

spec fn relieves_a_busy_channel(estimate: Estimate) -> Bool {
  target_after = estimate.target_load + cost(estimate.demand, estimate.target_signal)
  estimate.source_load > 500_000
    and (estimate.is_within_channel or target_after + 20_000 <= estimate.source_load)
}

spec fn lowers_the_busier_load(estimate: Estimate) -> Bool {
  source_after = estimate.source_load - cost(estimate.demand, estimate.source_signal)
  target_after = estimate.target_load + cost(estimate.demand, estimate.target_signal)
  max(source_after, target_after) < max(estimate.source_load, estimate.target_load)
}

// Returns none if the tablet should stay.
pub fn Plan.of(estimate: Estimate) -> Plan? {
  claim if result is some(plan) { plan.estimate == estimate }

  // Within a channel, there's no margin and no limit.
  claim if estimate.is_within_channel {
    (result is not none)
      == ((estimate.source_load > 500_000 or estimate.source_signal < -75)
        and estimate.target_signal >= -75
        and cost(estimate.demand, estimate.target_signal)
          < cost(estimate.demand, estimate.source_signal))
  }

  // Between channels, a weak tablet is held back by rule 1 alone. Any other also needs a busy
  // channel and the margin.
  claim if not estimate.is_within_channel {
    (result is not none)
      == (estimate.demand > 0
        and estimate.target_signal >= -75
        and lowers_the_busier_load(estimate)
        and estimate.target_load + cost(estimate.demand, estimate.target_signal) <= 1_000_000
        and (estimate.source_signal < -75 or relieves_a_busy_channel(estimate)))
  }

  is_allowed = estimate.demand > 0
    and estimate.target_signal >= adequate_signal
    and (estimate.is_weak() or (not estimate.is_source_quiet() and estimate.has_margin()))
    and estimate.would_lower_the_peak()
    and estimate.has_room()

  if is_allowed { Plan { estimate } } else { none }
}

// If nothing else changes, a tablet that has moved is never invited straight back.
pub proof fn no_ping_pong(out: Estimate, back: Estimate) {
  require back.demand == out.demand
  require back.source_signal == out.target_signal, back.target_signal == out.source_signal
  require back.source_load == out.target_load_after(), back.target_load == out.source_load_after()
  claim Plan.of(out) is none or Plan.of(back) is none
}

// A move that's made for the signal's sake never leaves a tablet needing more airtime.
pub proof fn a_weak_tablet_gains(estimate: Estimate) {
  claim if Plan.of(estimate) is not none and not relieves_a_busy_channel(estimate) {
    estimate.target_signal > estimate.source_signal
      and cost(estimate.demand, estimate.target_signal)
        <= cost(estimate.demand, estimate.source_signal)
  }
}
