test "from the first spot, everything shows but mark G, which is behind the tall fence" {
  seen = World(1).echoes().map(echo => echo.source)
  expect seen == reflectors.filter(reflector => reflector != :mark(:g))
}

test "an echo has the true distance, and the bearing from the circle's zero" (seed: u32) {
  world = World(seed)
  echo = world.echo(:mark(:e)) else panic("E is in sight")
  mean = angles.mean_of_faces(echo.face_one, echo.face_two)

  // E is 31 m due north of the instrument, and 21 cm higher.
  expect echo.distance.is_near(31.0007, 0.0001)
  expect angles.turn_between(mean.horizontal, angles.from_radians(-world.tripod.heading)).abs() <= 1
  expect mean.vertical == 896_119
}
