test "each error has its textbook effect, in each face" {
  level = Reading { horizontal: 0, vertical: 90 * degree }
  steep = Reading { horizontal: 0, vertical: 45 * degree }

  collimation = Misalignment { collimation: 100, axis_tilt: 0, index: 0 }
  expect collimation.reading(level, :one) == level.plus(100, 0)
  expect collimation.reading(steep, :two) == steep.flipped().plus(-141, 0)

  axis_tilt = Misalignment { collimation: 0, axis_tilt: 100, index: 0 }
  expect axis_tilt.reading(level, :one) == level
  expect axis_tilt.reading(steep, :one) == steep.plus(100, 0)

  index = Misalignment { collimation: 0, axis_tilt: 0, index: 100 }
  expect index.reading(level, :one).vertical == 90 * degree + 100
  expect index.reading(level, :two).vertical == 270 * degree + 100
}

test "every seed gives errors that show in one face" (seed: u32) {
  var rng = random.new(seed)
  level = Reading { horizontal: 90 * degree, vertical: 90 * degree }
  reading = Misalignment(edit rng).reading(level, :one)
  expect 56 <= (reading.horizontal - level.horizontal).abs() <= 166
  expect 56 <= (reading.vertical - level.vertical).abs() <= 166
}

test "each error takes either sign, and every size from 20 to 60 seconds" {
  var rng = random.new(1)
  drawn = List.filled_by(3000, _ => Misalignment(edit rng))
  kind = each(0..3)
  errors = Set.of(drawn.map(one => [one.collimation, one.axis_tilt, one.index][kind]))
  expect errors.size == 2 * 111 and errors.all(error => 56 <= error.abs() <= 166)
}
