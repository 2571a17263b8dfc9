import ./site_plan

test "from the first spot, everything shows but mark G, which is behind the tall fence" {
  seen = World(1).echoes().map(echo => echo.source)
  expect seen == reflectors.filter(reflector => reflector != :mark(:g))
}

test "an echo has the true distance, and the bearing from the circle's zero" (seed: u32) {
  world = World(seed)
  echo = world.echo(:mark(:e)) else panic("E is in sight")
  mean = angles.mean_of_faces(echo.face_one, echo.face_two)

  // E is 31 m due north of the instrument, and 21 cm higher.
  expect echo.distance.is_near(31.0007, 0.0001)
  expect angles.turn_between(mean.horizontal, angles.from_radians(-world.tripod.heading)).abs() <= 1
  expect mean.vertical == 896_119
}

test "from all over the lot, a reflector echoes just when the plan shows it in sight" (seed: u32) {
  var world = World(seed), rng = random.new(seed)
  for _ in 0..100 {
    spot = vec2(100.0 * rng.float(), 80.0 * rng.float())
    if not lot.has_room_at(spot) { continue }
    world.place_tripod(spot)
    for reflector in reflectors {
      (from, to) = (world.tripod.position, world.position_of(reflector))
      is_hidden = site_plan.is_obstructed(from, to) or (to - from).xy().length() < 1.5
      expect (world.echo(reflector) is none) == is_hidden
    }
  }
}

test "a reflector can be seen from 1.5 m, and no closer" {
  var world = World(1)
  world.place_tripod(vec2(70.51, 30.0))
  expect world.echo(:shed) is none
  world.place_tripod(vec2(70.49, 30.0))
  expect world.echo(:shed) is not none
}

test "H is 9 cm from its published place, and every other mark is on its own" {
  mark = each(Mark.all)
  shift = (World(1).position_of(:mark(mark)) - mark.published()).length()
  expect shift.round_to(2) == if mark is :h { 0.09 } else { 0.0 }
}
