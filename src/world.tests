import ./site_plan

test "from the first spot, everything shows but mark G, which is behind the tall fence" {
  seen = World(1).echoes().map(echo => echo.source)
  expect seen == reflectors.filter(reflector => reflector != :mark(:g))
}

test "an echo has the true distance, and the bearing from the circle's zero" (seed: u32) {
  world = World(seed)
  echo = world.echo(:mark(:e)) else panic("E is in sight")
  mean = angles.mean_of_faces(echo.face_one, echo.face_two)

  // E is 31 m due north of the instrument, and 21 cm higher.
  expect echo.distance.is_near(31.0007, 0.0001)
  expect angles.turn_between(mean.horizontal, angles.from_radians(-world.tripod.heading)).abs() <= 1
  expect mean.vertical == 896_119
}

test "from all over the lot, a reflector echoes just when the plan shows it in sight" (seed: u32) {
  var world = World(seed), rng = random.new(seed)
  for _ in 0..100 {
    spot = vec2(100.0 * rng.float(), 80.0 * rng.float())
    if not lot.has_room_at(spot) { continue }
    world.place_tripod(spot)
    for reflector in reflectors {
      (from, to) = (world.tripod.position, world.position_of(reflector))
      is_hidden = site_plan.is_obstructed(from, to) or (to - from).xy().length() < 1.5
      expect (world.echo(reflector) is none) == is_hidden
    }
  }
}

test "a reflector can be seen from 1.5 m, and no closer" {
  var world = World(1)
  world.place_tripod(vec2(70.51, 30.0))
  expect world.echo(:shed) is none
  world.place_tripod(vec2(70.49, 30.0))
  expect world.echo(:shed) is not none
}

test "H is 9 cm from its published place, and every other mark is on its own" {
  mark = each(Mark.all)
  shift = (World(1).position_of(:mark(mark)) - mark.published()).length()
  expect shift.round_to(2) == if mark is :h { 0.09 } else { 0.0 }
}

test "bumps shift the tripod by centimeters, and twist it by up to a quarter of a degree" {
  var world = World(1), shifts = List<F64>(), twists = List<F64>()
  world.place_tripod(vec2(10.0, 20.0))
  for _ in 0..200 {
    heading = copy world.tripod.heading
    world.bump_tripod(0)
    shifts.push((world.tripod.position.xy() - vec2(10.0, 20.0)).length())
    twists.push((world.tripod.heading - heading).to_degrees().abs())
  }

  expect shifts.max() is some(shift) and 0.03 < shift < 0.043
  expect twists.max() is some(twist) and 0.24 < twist <= 0.25
}

test "a bump never takes the tripod off the lot, or within 25 cm of an obstacle" {
  var world = World(1)
  world.place_tripod(each(vec2(0.0, 0.0), vec2(100.0, 80.0), vec2(58.66, 52.0), vec2(50.0, 22.31)))
  for _ in 0..50 {
    world.bump_tripod(0)
    expect lot.has_room_at(world.tripod.position.xy())
  }
}

test "a lean of one degree toward a reflector raises it by one degree" {
  var world = World(1)
  world.tripod.heading = 0.0
  level = world.true_direction(:mark(:e))
  world.tripod.tilt = 3600
  expect world.true_direction(:mark(:e)) == level.plus(0, -angles.degree)
}
