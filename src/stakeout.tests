import vectors { vec2, vec3 }
import ./fieldwork { find, finish_walk, sight_all }
import ./marks { Mark }

const somewhere: Point = vec3(62.0, 47.0, 102.0)

// A station at 50,40,103 that has a valid setup, and is locked onto mark D.
fn set_up(seed: Int = 1) -> Station {
  var station = Station(seed)
  _ = sight_all(edit station, [:a, :c, :d])
  _ = station.fit()
  station
}

fn with_point(position: Point) -> Stakeout {
  var stakeout = Stakeout()
  stakeout.add("P", position)
  stakeout
}

// ## The drawing

test "points keep the order that they were added in, whichever is dropped" {
  var stakeout = Stakeout()
  for name in ["Z", "A", "M", "B"] { stakeout.add(name, somewhere) }
  stakeout.drop("Z")
  expect stakeout.drop("Z") fails :no_such_point
  stakeout.add("Z", somewhere)
  expect stakeout.names(is_pegged: false) == ["A", "M", "B", "Z"]
}

test "a full drawing refuses a name that's taken first, and has room again after a drop" {
  var stakeout = Stakeout()
  for number in 1..=500 { stakeout.add("P{number}", somewhere) }
  expect stakeout.add("P501", somewhere) fails :too_many_points
  expect stakeout.add("P7", vec3(1.0, 1.0, 1.0)) fails :name_taken
  expect stakeout.point("P7").position == somewhere

  stakeout.drop("P7")
  expect stakeout.add("P501", somewhere) succeeds
}

// ## Choosing a point

test "a free telescope turns to the top of the pole, and keeps its face" (seed: u32) {
  var station = set_up(seed)
  (mark, pole) = (each(Mark.b, :e, :f), each(0.0, 5.0))
  var stakeout = with_point(mark.published() - vec3(0.0, 0.0, pole))
  stakeout.set_pole(pole)
  truth = station.world.true_direction(:mark(mark))
  for expected in [truth, truth.flipped()] {
    station.turn_to(Reading { horizontal: 0, vertical: expected.vertical }.plus(0, 200_000))
    stakeout.choose("P", edit station)
    aim = station.aim()
    expect aim.lock is :unlocked
    expect angles.turn_between(expected.horizontal, aim.reading.horizontal).abs() <= 50
    expect angles.turn_between(expected.vertical, aim.reading.vertical).abs() <= 50
  }
}

test "the steepest point that there can be keeps the face too" {
  var station = set_up(), stakeout = with_point(vec3(51.51, 40.0, each(-10_000.0, 10_000.0)))
  station.turn_to(Reading { horizontal: 0, vertical: each(900_000, 2_700_000) })
  face = station.telescope.pointing.face()
  stakeout.choose("P", edit station)
  expect station.telescope.pointing.face() == face
}

test "a telescope that's locked or coasting stays with its target" {
  var station = set_up(), stakeout = with_point(somewhere)
  find(edit station, :assistant)
  if each(true, false) {
    station.send_assistant([vec2(50.0, 40.0)])
    while station.aim().lock is :locked { station.tick() }
    expect station.aim().lock is :coasting
  }

  before = copy station.telescope
  stakeout.choose("P", edit station)
  expect station.telescope == before and stakeout.current == "P"
}

test "a refused choice says why, and leaves the current point and the telescope alone" {
  var station = set_up(), stakeout = with_point(vec3(50.0, 41.503, 101.0))
  stakeout.add("NEAR", vec3(50.0, 41.497, 0.0))
  stakeout.choose("P", edit station)
  station.turn_to(Reading { horizontal: 0, vertical: 900_000 })
  before = copy station.telescope
  expect stakeout.choose("NEAR", edit station) fails :too_close

  station.bump(0)
  expect stakeout.choose("NEAR", edit station) fails :no_setup
  expect stakeout.choose("Q", edit station) fails :no_such_point
  expect station.telescope == before and stakeout.current == "P"
}

test "dropping the current point leaves none current, and dropping another doesn't" {
  var station = set_up(), stakeout = with_point(somewhere)
  stakeout.add("Q", somewhere)
  stakeout.choose("P", edit station)
  stakeout.drop("Q")
  expect stakeout.current == "P"
  stakeout.drop("P")
  stakeout.add("P", somewhere)
  expect stakeout.current is none
}

// ## Directions

test "directions are as seen from the instrument, in either face and whatever its heading" {
  // E is due north, so east is to the right. In one face, a shot of it can be 18 mm out.
  var station = set_up(each(0..4)), stakeout = with_point(vec3(53.0, 69.0, 101.0))
  find(edit station, :mark(:e))
  if each(true, false) { station.flip() }
  (faces, tolerance) = each((Faces.both, 0.005), (Faces.current, 0.02))
  expect stakeout.measure(faces, edit station).directions is none

  stakeout.choose("P", edit station)
  for (pole, fill) in [(2.0, -0.21), (5.0, 2.79)] {
    stakeout.set_pole(pole)
    directions = stakeout.measure(faces, edit station).directions else panic("P is current")
    expect directions.stake == "P"
    expect directions.away.is_near(-2.0, tolerance) and directions.right.is_near(3.0, tolerance)
    expect directions.fill.is_near(fill, tolerance)
  }
}

test "a shot of a mark is only warned of if it has directions, and last of all" {
  var station = set_up(), stakeout = with_point(somewhere)
  expect stakeout.measure(:both, edit station).shot.warnings == []
  stakeout.choose("P", edit station)
  find(edit station, :mark(:h))
  expect station.sight(:h).warnings == [:mark_mismatch]

  find(edit station, :mark(:b))
  expect stakeout.measure(:both, edit station).shot.warnings
    == [:crowded, :setup_disputed, :on_mark]
  station.bump(0)
  expect stakeout.measure(:both, edit station).shot.warnings == [:crowded]
}

// ## Pegs

test "a peg may be 10 mm off in any direction on the plan, and any height" (turn: u16, z: i8) {
  var station = set_up()
  find(edit station, :assistant)

  // A copy of the station has the same noise, so this is where the next shot will land.
  var twin = copy station
  reflector = twin.measure(:both).point else panic("it's set up")
  (gap, is_kept) = each((0.00999, true), (0.01001, false))
  spot = reflector.xy() + angles.rotate(vec2(gap, 0.0), F64(turn))
  var stakeout = with_point(Vec3.of(spot, F64(z)))
  stakeout.choose("P", edit station)
  if is_kept {
    expect stakeout.peg(edit station).shot.point == reflector
    expect stakeout.point("P").peg
      == Peg { foot: reflector - vec3(0.0, 0.0, 2.0), pole: 2.0, warnings: [] }
  } else {
    expect stakeout.peg(edit station) fails :off_point
    expect stakeout.point("P").peg is none
  }
}

test "a peg's refusals come in order, and each keeps the earlier peg" {
  var station = set_up(), stakeout = with_point(vec3(60.0, 44.0, 101.0))
  find(edit station, :assistant)
  stakeout.choose("P", edit station)
  _ = stakeout.peg(edit station)
  record = stakeout.point("P")

  station.send_assistant([vec2(50.0, 40.0)])
  station.tick()
  expect stakeout.peg(edit station) fails :target_moving
  find(edit station, :shed)
  expect stakeout.peg(edit station) fails :off_point
  find(edit station, :assistant)
  while station.aim().lock is :locked { station.tick() }
  expect stakeout.peg(edit station) fails :lost_sight
  station.turn_to(station.aim().reading)
  expect stakeout.peg(edit station) fails :no_target
  station.bump(600)
  expect stakeout.peg(edit station) fails :no_setup
  stakeout.choose_none()
  expect stakeout.peg(edit station) fails :no_stake
  expect stakeout.point("P") == record
}

test "a new peg replaces the last, with its warnings, and goes when its point does" {
  var station = set_up(), stakeout = with_point(vec3(60.0, 44.0, 101.0))
  find(edit station, :assistant)
  stakeout.choose("P", edit station)

  // The assistant goes behind a tree, and comes back.
  station.send_assistant([vec2(66.0, 52.0), vec2(64.0, 56.0), vec2(58.0, 58.0), vec2(60.0, 44.0)])
  finish_walk(edit station)
  _ = stakeout.peg(edit station)
  expect stakeout.point("P").peg is some(first) and first.warnings == [:relocked]

  station.lock_nearest()
  stakeout.set_pole(1.0)
  _ = stakeout.peg(edit station)
  second = stakeout.point("P").peg else panic("it's pegged")
  expect second.warnings == [] and second.foot.z.is_near(102.64, 0.003)

  stakeout.drop("P")
  stakeout.add("P", somewhere)
  expect stakeout.point("P").peg is none
}

// ## Revisions

test "a revised point keeps its place in the order, and the current point stays as it was" {
  var station = set_up(), stakeout = Stakeout()
  names: List<Name> = ["Z", "A", "M"]
  for name in names { stakeout.add(name, somewhere) }
  if each(true, false) { stakeout.choose("A", edit station) }
  current = copy stakeout.current

  // This is where the instrument stands, which is too close to choose.
  (revised, position) = (each(names), vec3(50.0, 40.0, 101.0))
  expect stakeout.revise(revised, position) is none
  expect stakeout.revise("Q", position) fails :no_such_point
  expect stakeout.names(is_pegged: false) == names and stakeout.current == current
  for name in names {
    expect stakeout.point(name).position == if name == revised { position } else { somewhere }
  }
}

// Pegs P on mark B, whose lock is crowded. The design is 6 mm east of the mark.
fn with_peg() -> Stakeout {
  var station = set_up(), stakeout = with_point(Mark.b.published() + vec3(0.006, 0.0, -2.0))
  find(edit station, :mark(:b))
  stakeout.choose("P", edit station)
  _ = stakeout.peg(edit station)
  stakeout
}

test "a revision keeps a peg that's within 10 mm of it on the plan" (turn: u16, z: i8) {
  var stakeout = with_peg()
  peg = stakeout.point("P").peg else panic("it's pegged")
  expect peg.warnings == [:crowded, :on_mark]

  (gap, is_kept) = each((0.0, true), (0.00999, true), (0.01001, false), (5000.0, false))
  position = Vec3.of(peg.foot.xy() + angles.rotate(vec2(gap, 0.0), F64(turn)), F64(z))
  expect stakeout.revise("P", position) == if is_kept { none } else { some(peg) }
  expect stakeout.point("P") == DesignPoint { position, peg: if is_kept { peg } else { none } }
  expect stakeout.current == "P"
}

test "small revisions can't walk a point away from its peg, and going back doesn't restore it" {
  var stakeout = with_peg()
  design = stakeout.point("P").position
  for (shift, is_pegged) in [
    (0.0, true),
    (-0.007, true),
    (-0.013, true),
    (-0.02, false),
    (0.0, false),
  ] {
    _ = stakeout.revise("P", design + vec3(shift, 0.0, 0.0))
    expect stakeout.names(is_pegged) == ["P"]
  }
}
