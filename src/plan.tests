// The tablet costs 28,500 at the source, and 71,600 at the target.
const crowded = Estimate {
  demand: 1_200,
  source_signal: -50,
  target_signal: -75,
  source_load: 900_000,
  target_load: 0,
}

fn is_allowed(estimate: Estimate) -> Bool { Plan.of(estimate) is not none }

test "the peak is the busier channel's load" {
  expect crowded.peak_before() == 900_000 and crowded.peak_after() == 871_500
  expect Estimate { ..crowded, target_load: 808_400 }.peak_after() == 880_000
}

test "the signal has to be -75 dBm or better" {
  expect is_allowed(crowded)
  expect not is_allowed(Estimate { ..crowded, target_signal: -76 })
}

test "the neighbor has to end up two percentage points below the source's load" {
  expect is_allowed(Estimate { ..crowded, target_load: 808_400 })
  expect not is_allowed(Estimate { ..crowded, target_load: 808_401 })
  expect not is_allowed(Estimate { ..crowded, target_load: 900_000 })
}

test "the neighbor may end up exactly full, and no more" {
  swamped = Estimate { ..crowded, source_load: 2_000_000 }
  expect is_allowed(Estimate { ..swamped, target_load: 928_400 })
  expect not is_allowed(Estimate { ..swamped, target_load: 928_401 })
}

test "a channel that's at most half full keeps a tablet that isn't weak" {
  expect is_allowed(Estimate { ..crowded, source_load: 500_001 })
  expect not is_allowed(Estimate { ..crowded, source_load: 500_000 })
}

test "a tablet that would swamp an idle neighbor stays" {
  expect not is_allowed(Estimate { ..crowded, demand: 24_000 })
}

// The tablet costs 30,600 at the source, which is only 0.21% more than at -64 dBm.
fn within_channel(load: Int, target_signal: Signal, source_signal: Signal = -65) -> Estimate {
  Estimate {
    demand: 1_200,
    source_signal,
    target_signal,
    source_load: load,
    target_load: load - cost(1_200, source_signal),
    is_within_channel: true,
  }
}

test "within a channel, any saving will do, however full it is" {
  estimate = within_channel(each(500_001, 2_000_000), -64)
  expect is_allowed(estimate) and estimate.peak_after() == estimate.peak_before() - 2_100
}

test "within a channel, a move still needs a load over half, an adequate signal and a saving" {
  expect not is_allowed(within_channel(500_000, -64))
  expect is_allowed(within_channel(900_000, -75, source_signal: -82))
  expect not is_allowed(within_channel(900_000, -76, source_signal: -82))
  expect not is_allowed(within_channel(900_000, -40, source_signal: -64))
}

// The tablet costs 71,600 at the source, which has no other, and 28,500 at the target.
const weak = Estimate {
  demand: 1_200,
  source_signal: -76,
  target_signal: -50,
  source_load: 71_600,
  target_load: 0,
}

test "a weak tablet may leave a quiet channel, but not one at -75 dBm, or with no demand" {
  expect is_allowed(weak)
  expect not is_allowed(Estimate { ..weak, source_signal: -75 })
  expect not is_allowed(Estimate { ..weak, demand: 0 })
}

test "a weak tablet needs an adequate signal too" {
  faint = Estimate { ..weak, source_signal: -82, source_load: 194_700 }
  expect is_allowed(Estimate { ..faint, target_signal: -75 })
  expect not is_allowed(Estimate { ..faint, target_signal: -76 })
}

test "a weak tablet needs no margin, but the busier load has to fall" {
  source_load = each(71_600, 900_000)
  expect is_allowed(Estimate { ..weak, source_load, target_load: source_load - 28_501 })
  expect not is_allowed(Estimate { ..weak, source_load, target_load: source_load - 28_500 })
}

test "a weak tablet may fill the neighbor, and no more" {
  swamped = Estimate { ..weak, source_load: each(1_000_001, 2_000_000) }
  expect is_allowed(Estimate { ..swamped, target_load: 971_500 })
  expect not is_allowed(Estimate { ..swamped, target_load: 971_501 })
}

test "within a quiet channel, a weak tablet moves if it would cost less" {
  expect is_allowed(within_channel(200_000, -75, source_signal: -78))
  expect is_allowed(within_channel(200_000, -74, source_signal: -76))
  expect not is_allowed(within_channel(200_000, -75, source_signal: each(-76, -77)))
  expect not is_allowed(within_channel(200_000, -50, source_signal: -75))
}
