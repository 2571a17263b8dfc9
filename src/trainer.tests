import vectors { vec2 }
import ./fieldwork { finish_walk }
import ./lot { Spot }

// Lets the walk end, and returns how far that leaves the assistant from a spot.
fn Station.ends_from(edit self, spot: Spot) -> F64 {
  finish_walk(edit self)
  (@world.position_of(:assistant).xy() - spot).length()
}

test "a step is as seen from where the instrument really is, and replaces a walk" {
  // From here the assistant is due east, so south is to the right.
  var station = Station(1)
  station.place(vec2(55.0, 44.0))
  station.send_assistant([vec2(60.0, 30.0), vec2(70.0, 30.0)])
  step_assistant(edit station, 3.0, 2.0)
  expect station.ends_from(vec2(63.0, 42.0)) < 1e-9
}

test "a step needs room, and a refused one leaves the last walk going" {
  var station = Station(1)
  station.place(vec2(60.0, 48.0))
  station.send_assistant([vec2(61.0, 44.0)])

  // These lead through the tall fence, off the lot, and past the largest number.
  (away, right) = each((30.0, 0.0), (0.0, -41.0), (F64.max_value(), F64.max_value()))
  expect step_assistant(edit station, away, right) fails :no_room
  expect station.ends_from(vec2(61.0, 44.0)) == 0.0
}

// Steps to `goal`, or as near as it's allowed.
fn Station.step_toward(edit self, goal: Spot) {
  start = @world.position_of(:assistant).xy()
  outward = (start - @world.tripod.position.xy()).normalize() else panic("they're apart")
  step_assistant(edit self, (goal - start).dot(outward), (goal - start).cross(outward))
}

test "a step that would end up to 10 cm off the lot goes to the nearest spot on it" {
  (edge, outward) = each(
    (vec2(100.0, 44.0), vec2(1.0, 0.0)),
    (vec2(0.0, 40.0), vec2(-1.0, 0.0)),
    (vec2(65.0, 80.0), vec2(0.0, 1.0)),
    (vec2(90.0, 0.0), vec2(0.0, -1.0)),
    (vec2(100.0, 0.0), vec2(0.6, -0.8)),
    (vec2(0.0, 80.0), vec2(-0.8, 0.6)),
  )
  var station = Station(1)
  station.send_assistant([vec2(60.0, max(edge.y, 40.0)), edge.mix(vec2(50.0, 40.0), 0.1)])
  _ = station.ends_from(edge)

  // The limit is on the distance, so past a corner it's less than 10 cm on each axis.
  expect station.step_toward(edge + outward.scale(0.1001)) fails :no_room
  expect station.send_assistant([edge + outward.scale(0.001)]) fails :no_room
  expect station.place(edge + outward.scale(0.001)) fails :no_room

  station.step_toward(edge + outward.scale(each(0.0, 0.001, 0.1)))
  expect station.ends_from(edge) < 1e-9
}

test "a step to just off the lot is still refused if a tree or a fence is in the way" {
  var station = Station(1)
  expect station.step_toward(each(vec2(60.0, -0.05), vec2(100.05, 64.0))) fails :no_room
}

test "a step can't start within 1.5 m of the instrument, though it can end there" {
  var station = Station(1)
  station.place(vec2(60.0, each(44.0, 42.501)))
  expect step_assistant(edit station, 1.0, 0.0) fails :no_room

  station.place(vec2(60.0, 42.5))
  step_assistant(edit station, -1.5, 0.0)
  expect station.ends_from(vec2(60.0, 42.5)) < 1e-9
}
