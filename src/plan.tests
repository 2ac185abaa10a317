// The tablet costs 28,500 at the source, and 71,600 at the target.
const crowded = Estimate {
  demand: 1_200,
  source_signal: -50,
  target_signal: -75,
  source_load: 900_000,
  target_load: 0,
}

fn is_allowed(estimate: Estimate) -> Bool { Plan.of(estimate) is not none }

test "the peak is the busier point's load" {
  expect crowded.peak_before() == 900_000 and crowded.peak_after() == 871_500
  expect Estimate { ..crowded, target_load: 808_400 }.peak_after() == 880_000
}

test "the signal has to be -75 dBm or better" {
  expect is_allowed(crowded)
  expect not is_allowed(Estimate { ..crowded, target_signal: -76 })
}

test "the neighbor has to end up two points below the source's load" {
  expect is_allowed(Estimate { ..crowded, target_load: 808_400 })
  expect not is_allowed(Estimate { ..crowded, target_load: 808_401 })
  expect not is_allowed(Estimate { ..crowded, target_load: 900_000 })
}

test "the neighbor may end up exactly full, and no more" {
  swamped = Estimate { ..crowded, source_load: 2_000_000 }
  expect is_allowed(Estimate { ..swamped, target_load: 928_400 })
  expect not is_allowed(Estimate { ..swamped, target_load: 928_401 })
}

test "a point that's at most half full keeps its tablets" {
  expect is_allowed(Estimate { ..crowded, source_load: 500_001 })
  expect not is_allowed(Estimate { ..crowded, source_load: 500_000 })
}

test "a tablet that would swamp an idle neighbor stays" {
  expect not is_allowed(Estimate { ..crowded, demand: 24_000 })
}
