const tablet = TabletId(0)
const east = PointId(1)
const west = PointId(2)

test "each refusal earns a longer pause, until the tablet says yes" {
  var setbacks = Setbacks.new(), now = 0s
  for pause in [10s, 1m, 10m, 10m] {
    setbacks.add_refusal(now, tablet)
    now += pause
    expect not setbacks.allows(now - 1ms, tablet, east) and setbacks.allows(now, tablet, east)
    expect setbacks.allows(0s, TabletId(1), east)
  }

  setbacks.forget_refusals(tablet)
  setbacks.add_refusal(now, tablet)
  expect setbacks.allows(now + 10s, tablet, east)
}

test "a failed move only rules out that point" {
  var setbacks = Setbacks.new()
  setbacks.add_failed_move(0s, tablet, east)
  expect not setbacks.allows(9s, tablet, east) and setbacks.allows(10s, tablet, east)
  expect setbacks.allows(0s, tablet, west)
}
