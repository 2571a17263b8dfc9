test "the assistant walks each leg at 1.4 m/s, and stops at the end" {
  var assistant = Assistant()
  expect assistant.walk([vec2(67.0, 44.0), vec2(67.0, 40.0)])
  for _ in 0..10 { assistant.step() }
  expect assistant.spot.x.is_near(61.4, 1e-9) and assistant.is_walking()

  for _ in 0..71 { assistant.step() }
  expect assistant.spot == vec2(67.0, 40.0) and not assistant.is_walking()
}

test "a route of closely spaced spots is walked as fast as a straight one" {
  var assistant = Assistant()
  expect assistant.walk(List.filled_by(99, leg => vec2(60.15 + 0.15 * F64(leg), 44.0)))
  for _ in 0..50 { assistant.step() }
  expect assistant.spot.x.is_near(67.0, 1e-9)
}

test "a route through a fence is refused whole" {
  var assistant = Assistant()
  expect not assistant.walk([vec2(60.0, 30.0), vec2(60.0, 10.0)])
  expect not assistant.is_walking()
}

test "each leg is judged from the end of the one before" {
  var assistant = Assistant()
  expect not assistant.walk([vec2(60.0, 52.0), vec2(50.0, 52.0)])
  expect assistant.walk([vec2(72.0, 18.0), vec2(60.0, 18.0)])
}

test "a refused route leaves the last one going" {
  var assistant = Assistant()
  expect assistant.walk([vec2(60.0, 30.0)])
  expect not assistant.walk([vec2(60.0, 10.0)])
  expect assistant.route == [vec2(60.0, 30.0)]
}
