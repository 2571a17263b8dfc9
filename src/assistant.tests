import random

test "the assistant walks each leg at 1.4 m/s, and stops at the end" {
  var assistant = Assistant()
  expect assistant.walk([vec2(67.0, 44.0), vec2(67.0, 40.0)])
  for _ in 0..10 { assistant.step() }
  expect assistant.spot.x.is_near(61.4, 1e-9) and assistant.is_walking()

  for _ in 0..71 { assistant.step() }
  expect assistant.spot == vec2(67.0, 40.0) and not assistant.is_walking()
}

test "a route of closely spaced spots is walked as fast as a straight one" {
  var assistant = Assistant()
  expect assistant.walk(List.filled_by(99, leg => vec2(60.15 + 0.15 * F64(leg), 44.0)))
  for _ in 0..50 { assistant.step() }
  expect assistant.spot.x.is_near(67.0, 1e-9)
}

// How far it is from the assistant to the end of the route.
fn Assistant.way_to_go(self) -> F64 {
  var from = @spot, total = 0.0
  for to in @route {
    total += (to - from).length()
    from = to
  }

  total
}

test "every tick covers 14 cm of any route, until it ends" (seed: u32) {
  var assistant = Assistant(), rng = random.new(seed)

  // The legs are from nothing to a few meters long, on open ground.
  size = each(0.0, 0.05, 0.3, 3.0)
  route = List.filled_by(20, _ => vec2(60.0 + size * rng.float(), 44.0 - size * rng.float()))
  expect assistant.walk(route)
  length = assistant.way_to_go()
  var ticks = 0
  while assistant.is_walking() {
    expect 0.14 * F64(ticks) <= length
    assistant.step()
    ticks += 1
    expect assistant.way_to_go().is_near(max(length - 0.14 * F64(ticks), 0.0), 1e-9)
  }

  expect assistant.spot == route.last()
}

test "a route through a fence is refused whole" {
  var assistant = Assistant()
  expect not assistant.walk([vec2(60.0, 30.0), vec2(60.0, 10.0)])
  expect not assistant.is_walking()
}

test "each leg is judged from the end of the one before" {
  var assistant = Assistant()
  expect not assistant.walk([vec2(60.0, 52.0), vec2(50.0, 52.0)])
  expect assistant.walk([vec2(72.0, 18.0), vec2(60.0, 18.0)])
}

test "a refused route leaves the last one going" {
  var assistant = Assistant()
  expect assistant.walk([vec2(60.0, 30.0)])
  expect not assistant.walk([vec2(60.0, 10.0)])
  expect assistant.route == [vec2(60.0, 30.0)]
}
