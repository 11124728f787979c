test "at any speed, a pulse is exactly on time after an hour" {
  tempo = each(slowest..=fastest)
  var pulse = Pulse()
  for _ in 1..120 * tempo { _ = pulse.next(tempo) }
  expect pulse.next(tempo) == 1h
}

test "a new speed carries on from the latest half beat" {
  var pulse = Pulse()
  for (tempo, time) in [(60, 500ms), (60, 1s), (120, 1250ms), (120, 1500ms), (30, 2500ms)] {
    expect pulse.next(tempo) == time
  }
}
