import vectors { Vec3, vec2, vec3 }
import ./fieldwork { find, finish_walk, sight_all }
import ./resection { Pose }
import ./site_plan
import ./world { Tripod }

// ## Measuring

test "one face is off by the alignment errors, and both only by noise" (seed: u32) {
  var station = Station(seed)
  find(edit station, :mark(:e))

  // E is due north.
  truth = angles.from_radians(-station.world.tripod.heading)
  expect angles.turn_between(truth, station.measure(:current).reading.horizontal).abs() > 45

  both = station.measure(:both)
  expect angles.turn_between(truth, both.reading.horizontal).abs() <= 4
  expect (both.reading.vertical - 896_119).abs() <= 3
  expect both.distance.is_near(31.0007, 0.0011)
}

test "noise fills its limits, and a mean of two faces has none of its own" {
  var station = Station(1)
  find(edit station, :mark(:e))
  echo = station.world.echo(:mark(:e)) else panic("E is in sight")
  shots = List.filled_by(500, _ => station.measure(:current))
  steps = Set.of([-3, -2, -1, 0, 1, 2, 3])
  expect Set.of(shots.map(shot => shot.reading.horizontal - echo.face_one.horizontal)) == steps
  expect Set.of(shots.map(shot => shot.reading.vertical - echo.face_one.vertical)) == steps

  errors = shots.map(shot => shot.distance - echo.distance)
  expect errors.all(error => error.abs() <= 0.001)
  expect errors.any(error => error < -0.0009) and errors.any(error => error > 0.0009)

  means = List.filled_by(500, _ => station.measure(:both).distance)
  expect 200 <= means.count(distance => distance > echo.distance) <= 300
}

test "the tallest reflector isn't too steep from close by, however the instrument leans" {
  var station = Station(1)
  for degrees in 0..360 {
    station.place(vec2(72.0, 30.0) + angles.rotate(vec2(1.55, 0.0), F64(degrees).to_radians()))
    station.bump(3600)
    expect station.world.echo(:shed) is not none
  }
}

// ## Bumps

test "a lean within the compensator's range doesn't show, and one beyond it does" {
  var station = Station(1)
  find(edit station, :mark(:e))
  station.bump(180)
  compensated = station.aim()
  expect station.measure(:both) succeeds

  station.level()
  expect station.aim() == compensated

  station.bump(181)
  leaning = station.aim()
  expect leaning.warnings == [:out_of_level]
  expect station.measure(each(Faces.all)) fails :out_of_level

  station.level()
  expect station.aim().reading != leaning.reading
}

test "a lock survives a bump, with both warnings, and doesn't survive a move" {
  var station = Station(1)
  find(edit station, :mark(:b))
  station.bump(600)
  expect station.aim().lock is :locked and station.aim().warnings == [:crowded, :out_of_level]

  station.place(vec2(50.0, 41.0))
  expect station.aim().lock is :unlocked and station.aim().warnings == [:out_of_level]
}

test "a bump that hides the target stops the distances before the tracker has noticed" {
  var station = Station(1)

  // From here, the line to E just clears the tree at 58,52.
  station.place(vec2(63.34, 41.0))
  station.level()
  find(edit station, :mark(:e))
  for _ in 0..100 {
    if station.world.is_in_sight(:mark(:e)) { station.bump(0) }
  }

  expect station.aim().lock is :locked
  expect station.measure(each(Faces.all)) fails :lost_sight
}

// ## Following a walk

// Follows the assistant along a route, and returns each change in what a measurement says.
fn Station.watch(edit self, route: [Spot]) -> List<Text> {
  @send_assistant(route)
  var said = List<Text>()
  while @world.assistant.is_walking() {
    @tick()
    said.push("{@measure(:current).warnings}" catch refusal { refusal.name })
  }

  said.dedup()
  said
}

test "the telescope coasts past a tree in either face, and says that it has relocked" {
  var station = Station(each(0..3))
  find(edit station, :assistant)
  if each(true, false) { station.flip() }
  expect station.watch([vec2(66.0, 52.0), vec2(64.0, 56.0)]) == ["[]"]
  expect station.watch([vec2(58.0, 58.0)]) == ["[]", "lost_sight", "[relocked]"]
  expect station.telescope.lock?.target == :assistant

  // The warning lasts until the caller locks on again.
  station.lock_nearest()
  expect station.measure(:both).warnings == []
}

test "no distance comes from behind any tree" {
  tree = each(site_plan.trees)
  var station = Station(1)
  station.place(vec2(tree.east, tree.north + 9.0))
  station.level()
  (west, east) = (vec2(tree.east - 2.5, tree.north - 2.0), vec2(tree.east + 2.5, tree.north - 2.0))
  _ = station.watch([west])
  find(edit station, :assistant)
  expect station.watch([east]) == ["[]", "lost_sight", "[relocked]"]
}

test "behind the tall fence, the vest steals the lock" {
  var station = Station(1)
  find(edit station, :assistant)
  _ = station.watch([vec2(72.0, 18.0)])
  station.lock_nearest()
  expect station.watch([vec2(60.0, 18.0)]) == ["[]", "lost_sight", "[relocked]"]
  expect station.telescope.lock?.target == :vest
}

test "a lock's warnings outlast all that doesn't choose a new target" {
  var station = Station(1)

  // The assistant stands in front of mark E, and then goes behind a tree.
  _ = station.watch([vec2(50.0, 70.0)])
  find(edit station, :assistant)
  _ = station.watch([vec2(38.0, 70.0), vec2(32.0, 70.0)])
  expect station.aim().warnings == [:crowded, :relocked]

  for _ in 0..2 {
    each(station.flip(), station.level(), station.bump(0), station.tick(), station.forget_all())
    expect station.aim().warnings == [:crowded, :relocked]
    expect station.measure(each(Faces.all)).warnings == [:crowded, :relocked]
  }
}

test "a target that stays hidden is given up" {
  var station = Station(1)
  find(edit station, :assistant)
  _ = station.watch([vec2(36.0, 30.0), vec2(32.0, 18.0)])
  station.lock_nearest()
  expect station.watch([vec2(50.0, 18.0)]) == ["[]", "lost_sight", "no_target"]
}

test "the assistant can walk right through the instrument" {
  var station = Station(1)
  find(edit station, :assistant)
  expect station.watch([vec2(50.0, 40.0)]) == ["[]", "lost_sight"]
  expect station.aim().lock is :coasting
  expect station.world.echo(:assistant) is none
}

// ## Sights that disagree

test "a sight of the sign in place of mark B is warned of, and spoils the fit" {
  var station = Station(1)
  expect sight_all(edit station, [:a, :c]) == []
  find(edit station, :sign)
  expect station.sight(:b).warnings == [:crowded, :mark_mismatch]
  expect station.fit() fails :misfit(_, _)

  // A new sight of a mark replaces the old one.
  expect sight_all(edit station, [:b]) == [:crowded]
  expect station.fit() succeeds
}

test "with a valid setup, even a lone sight is checked, and a refused fit changes nothing" {
  var station = Station(1)
  _ = sight_all(edit station, [:a, :c, :d])
  pose = station.fit().fit.pose
  station.forget_all()
  expect sight_all(edit station, [:h]) == [:mark_mismatch]
  expect station.sights.map(sight => sight.mark) == [:h]
  expect station.fit() fails :too_few_marks
  expect station.setup == :valid(pose)
}

test "a sight is warned of once it's 2 cm from where the setup puts its mark" {
  var station = Station(each(0..3))
  direction = each(vec3(1.0, 0.0, 0.0), vec3(0.0, -1.0, 0.0), vec3(0.0, 0.0, 1.0))
  Tripod { position, heading, .. } = copy station.world.tripod

  // Noise moves a sight by less than 1.5 mm.
  station.setup = :valid(Pose { position: position + direction.scale(0.0185), heading })
  expect sight_all(edit station, [:e]) == []
  station.setup = :valid(Pose { position: position + direction.scale(0.0215), heading })
  expect sight_all(edit station, [:e]) == [:mark_mismatch]
}

test "with no setup, a sight is warned of once it's 2 cm at odds with any other" {
  var station = Station(each(0..3))
  farther = each(1.0, -1.0)

  // The instrument is nearly on the line from A to C, so the error in A's distance all shows.
  for (error, is_warned) in [(0.0175, false), (0.0225, true)] {
    station.forget_all()
    expect sight_all(edit station, [:d, :a, :f]) == []
    station.sights[1].distance += farther * error
    expect sight_all(edit station, [:c]).has(:mark_mismatch) == is_warned
  }
}

test "two sights may be 2 cm at odds in any mix of length and height" (seed: u32, slope: u16) {
  var station = Station(seed), marks = [Mark.a, :b, :c, :d, :e, :f], rng = random.new(seed)
  rng.shuffle(edit marks)
  (first, second) = (marks[0], marks[1])
  along = (first.published() - second.published()).xy()
  (outward, upward) = (F64(slope).to_radians().cos(), F64(slope).to_radians().sin())
  direction = Vec3.of(along.scale(outward / along.length()), upward)
  Tripod { position, heading, .. } = copy station.world.tripod

  // The first sight is of a mark that has moved. Noise moves the second by less than 1.5 mm.
  for (shift, is_warned) in [(0.018, false), (0.022, true)] {
    offset = first.published() + direction.scale(shift) - position
    reading = Reading.toward(offset).plus(-angles.from_radians(heading), 0)
    station.sights = [Sight { mark: first, reading, distance: offset.length() }]
    expect sight_all(edit station, [second]).has(:mark_mismatch) == is_warned
  }
}

test "after one right sight, any other reflector that's taken for a mark is warned of" {
  var station = Station(1)
  first = each(Mark.a, :b, :c, :d, :e, :f)
  for echo in station.world.echoes() {
    for mark in Mark.all.filter(mark => mark != first) {
      station.forget_all()
      _ = sight_all(edit station, [first])
      find(edit station, echo.source)
      is_right = echo.source == :mark(mark) and mark is not :h
      expect station.sight(mark).warnings.has(:mark_mismatch) == not is_right
    }
  }
}

test "shots are disputed once any kept sight is 2 cm from where the setup puts its mark" {
  var station = Station(each(0..3))
  direction = each(vec3(1.0, 0.0, 0.0), vec3(0.0, -1.0, 0.0), vec3(0.0, 0.0, 1.0))
  Tripod { position, heading, .. } = copy station.world.tripod
  _ = sight_all(edit station, [:b])

  station.setup = :valid(Pose { position: position + direction.scale(0.0185), heading })
  expect station.measure(:both).warnings == [:crowded]
  station.setup = :valid(Pose { position: position + direction.scale(0.0215), heading })
  expect station.measure(each(Faces.all)).warnings == [:crowded, :setup_disputed]
  expect station.aim().warnings == [:crowded]
  expect sight_all(edit station, [:e]) == [:mark_mismatch]

  station.forget_all()
  expect station.measure(:both).warnings == []
}

// ## Fits

test "a fit tells of a shift of over 2 cm in space, from a valid setup only" {
  var station = Station(1)
  _ = sight_all(edit station, [:a, :c, :d])
  first = station.fit()
  expect first.moved is none

  direction = each(vec3(1.0, 0.0, 0.0), vec3(0.0, 0.0, -1.0), vec3(0.48, -0.64, 0.6))
  for (shift, moved) in [(0.0199, none), (0.0201, some(0.0201))] {
    station.setup =
      :valid(Pose { ..first.fit.pose, position: first.fit.pose.position + direction.scale(shift) })
    expect station.fit().moved?.round_to(6) == moved
  }

  station.place(vec2(52.0, 40.0))
  station.level()
  _ = sight_all(edit station, [:a, :c, :d])
  expect station.fit().moved is none
}

test "no fit that includes the damaged mark is accepted" {
  var station = Station(each(0..3))
  sound = [Mark.a, :b, :c, :d, :e, :f]
  for chosen in 0..1 << sound.size {
    station.forget_all()
    _ = sight_all(edit station, sound.filter(mark => ((chosen >> Int(mark)) & 1) == 1) + [Mark.h])
    expect station.fit() fails _
  }
}

test "no fit with the damaged mark is accepted from where mark G can be seen either" {
  var station = Station(each(0..3))
  station.place(vec2(80.0, 20.0))
  station.level()
  sound = [Mark.a, :b, :c, :d, :e, :f].filter(mark => station.world.echo(:mark(mark)) is not none)
  expect sound.size >= 5
  for chosen in 0..1 << sound.size {
    station.forget_all()
    _ = sight_all(edit station, [Mark.g, :h])
    for at, mark in sound {
      if ((chosen >> at) & 1) == 1 { _ = sight_all(edit station, [mark]) }
    }

    expect station.fit() fails _
  }
}

test "three wrong reflectors that agree pass a fit, and a fourth mark shows it" {
  // The assistant stands on each mark, with the prism 0.5 m above the mark's own.
  var station = Station(1)
  for mark in [Mark.e, :b, :c] {
    station.send_assistant([mark.published().xy()])
    finish_walk(edit station)
    expect station.world.position_of(:assistant).xy() == mark.published().xy()
    find(edit station, :assistant)
    expect station.sight(mark).warnings == [:crowded]
  }

  expect station.fit().fit.pose.position.z.is_near(102.5, 0.005)
  expect sight_all(edit station, [:a]) == [:mark_mismatch]
  expect station.fit() fails :misfit(_, _)
}
