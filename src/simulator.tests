// Whole days in the field, played at random and checked against the simulation's own truth.
import random
import vectors { Vec3, vec2 }
import ./fieldwork { finish_walk }
import ./lot { Spot }
import ./marks { Mark }
import ./station { Faces, Measurement }
import ./world { Reflector }
import ./site_plan

fn Simulator.ask(edit self, request: Request) -> Reply { @run(CallerId(1), request) }

fn Simulator.target(self) -> Reflector? { @station.telescope.lock?.target }

fn any_spot(edit rng: random.Rng) -> Spot { vec2(100.0 * rng.float(), 80.0 * rng.float()) }

// Searches once round, sights some of the marks that it meets, and tries a fit.
fn Simulator.set_up(edit self, edit rng: random.Rng) -> Bool {
  _ = @ask(:level)
  _ = @ask(:forget_all)
  for _ in 0..13 {
    _ = @ask(:search(angles.full_turn))
    if @target() is some(:mark(mark)) and rng.chance(0.6) { _ = @ask(:sight(mark)) }
  }

  @ask(:fit).answer is :fitted(_, _)
}

// Searches once round at most, since the assistant may be hidden.
fn Simulator.find_assistant(edit self) {
  for _ in 0..13 {
    _ = @ask(:search(angles.full_turn))
    if @target() == :assistant { return }
  }
}

fn Simulator.check_against_truth(self, measurement: Measurement) {
  world = @station.world
  truth = world.position_of(@target() else panic("a measurement has a target"))
  expect not site_plan.is_obstructed(world.tripod.position, truth)
  expect measurement.distance.is_near((truth - world.tripod.position).length(), 0.00101)
  if measurement.point is some(point) {
    // In one face, 60" on each circle comes to 0.42 mm for each meter.
    misalignment = if measurement.faces is :both { 0.0 } else { 0.00042 * measurement.distance }
    expect (point - truth).length() < 0.005 + misalignment
  }
}

fn Simulator.set_up_anywhere(edit self, edit rng: random.Rng) {
  loop {
    _ = @ask(:sim(:place(any_spot(edit rng))))
    if @set_up(edit rng) { return }
  }
}

// ## Accuracy

test "any fit that's accepted puts every reflector where it is, in either face" (seed: u32) {
  var rng = random.new(seed), simulator = Simulator(seed)
  simulator.set_up_anywhere(edit rng)
  for _ in 0..13 {
    _ = simulator.ask(:search(angles.full_turn))
    for _ in 0..2 {
      _ = simulator.ask(:flip)
      for faces in Faces.all {
        :measured(measurement, _) =
          simulator.ask(:measure(faces)).answer else panic("it's in sight")
        expect measurement.point is not none
        simulator.check_against_truth(measurement)
      }
    }
  }
}

test "the worst alignment errors keep to the limit over the lot's longest line" {
  // These seeds give the largest error on both circles.
  var simulator = Simulator(each(4517, 6671, 31054)), rng = random.new(1)
  _ = simulator.ask(:sim(:place(vec2(0.0, 80.0))))
  _ = simulator.ask(:sim(:walk([vec2(100.0, 30.0), vec2(100.0, 0.0)])))
  for _ in 0..600 { simulator.tick() }
  while not simulator.set_up(edit rng) {}
  simulator.find_assistant()
  if each(true, false) { _ = simulator.ask(:flip) }

  for faces in Faces.all {
    :measured(measurement, _) = simulator.ask(:measure(faces)).answer else panic("it's in sight")
    simulator.check_against_truth(measurement)
    point = measurement.point else panic("it's set up")
    error = (point - simulator.station.world.position_of(:assistant)).length()
    if faces is :current { expect 0.05 < error < 0.06 }
  }
}

// ## Warnings

test "from anywhere, directions say just when they're from a mark's reflector" (seed: u32) {
  var rng = random.new(seed), simulator = Simulator(seed)
  simulator.set_up_anywhere(edit rng)
  _ = simulator.ask(:point("P", Vec3.of(vec2(-5.0, -5.0), 100.0)))
  _ = simulator.ask(:stake("P"))
  for _ in 0..13 {
    _ = simulator.ask(:search(angles.full_turn))
    if rng.chance(0.5) { _ = simulator.ask(:flip) }
    for faces in Faces.all {
      :measured(shot, _) = simulator.ask(:measure(faces)).answer else panic("it's in sight")
      expect shot.warnings.has(:on_mark) == (simulator.target() is some(:mark(_)))
    }
  }
}

// A reflector is sighted as its own mark if it has one and `is_careful`, and otherwise as `mark`.
type Chore = sight(is_careful: Bool, mark: Mark) | forget(Mark) | fit | bump
type Chores = List<Chore> where it.size <= 20

test "shots are disputed just while a wrong sight is kept under a setup" (
  seed: u32,
  chores: Chores,
) {
  var rng = random.new(seed), simulator = Simulator(seed), wrong = Set<Mark>(), is_set_up = true
  while not simulator.set_up(edit rng) {}
  for chore in chores {
    _ = simulator.ask(:search(angles.full_turn))
    match chore {
      :sight(is_careful, other) => {
        mark = if is_careful and simulator.target() is some(:mark(own)) { own } else { other }
        _ = simulator.ask(:sight(mark))
        wrong.swap_remove(mark)
        if simulator.target() != :mark(mark) or mark is :h { wrong.add(mark) }
      }
      :forget(mark) => {
        _ = simulator.ask(:forget(mark))
        wrong.swap_remove(mark)
      }
      :fit => if simulator.ask(:fit).answer is :fitted(change, _) {
        expect change.moved is none
        is_set_up = true
      }
      :bump => {
        _ = simulator.ask(:sim(:bump(0)))
        (wrong, is_set_up) = (Set(), false)
      }
    }

    for faces in Faces.all {
      :measured(shot, _) = simulator.ask(:measure(faces)).answer else panic("it's in sight")
      expect (shot.point is not none) == is_set_up
      expect shot.warnings.has(:setup_disputed) == (is_set_up and not wrong.is_empty())
    }
  }
}

// ## Following directions

fn Simulator.let_go_and_finish_walk(edit self) {
  _ = @ask(:turn(@station.telescope.pointing))  // The ticks are quicker with no lock.
  finish_walk(edit @station)
}

// Stakes a point at `spot`, and follows the directions. Returns none if it can't be staked, or if
// there's no line of sight or no room.
fn Simulator.steer_to(edit self, spot: Spot) -> F64? {
  @find_assistant()
  if @target() != :assistant { return none }
  _ = @ask(:drop("P"))
  _ = @ask(:point("P", Vec3.of(spot, 100.0)))
  if @ask(:stake("P")).answer is :refused(:stakeout(:too_close)) { return none }
  @follow_directions(spot)
}

// Steps by one both-face shot's directions, rounded as a caller reads them. Returns how far that
// leaves the assistant from `spot`, or none if there's no room.
fn Simulator.follow_directions(edit self, spot: Spot) -> F64? {
  :measured(_, given) = @ask(:measure(:both)).answer else panic("the assistant is in sight")
  directions = given else panic("P is current")
  step = @ask(:sim(:step(directions.away.round_to(3), directions.right.round_to(3))))
  if step.answer is :refused(:station(:no_room)) { return none }

  @let_go_and_finish_walk()
  (@station.world.position_of(:assistant).xy() - spot).length()
}

// Steers to three points, each after a new fit from up to `reach` beyond the shortest sight.
fn check_steering(seed: Int, reach: F64) {
  var rng = random.new(seed), simulator = Simulator(seed), arrivals = 0
  while arrivals < 3 {
    beside = angles.rotate(vec2(1.5 + reach * rng.float(), 0.0), 7.0 * rng.float())
    spot = simulator.station.world.position_of(:assistant).xy() + beside
    if simulator.ask(:sim(:place(spot))).answer is not :done { continue }
    if not simulator.set_up(edit rng) {
      // There may be no fit from anywhere near here.
      _ = simulator.ask(:sim(:walk([any_spot(edit rng)])))
      simulator.let_go_and_finish_walk()
      continue
    }

    miss = simulator.steer_to(any_spot(edit rng)) else continue
    expect miss <= 0.010
    arrivals += 1
  }
}

test "after any fit, one shot's directions lead to within 10 mm of any point" (seed: u32) {
  // An error in the line's direction counts for most when the line is short.
  check_steering(seed, reach: each(2.0, 100.0))
}

test "after any fit, directions lead to any point on the boundary, with no refusal" (seed: u32) {
  var rng = random.new(seed), simulator = Simulator(seed)
  inner = any_spot(edit rng)
  spot = vec2(each(0.0, inner.x, 100.0), each(0.0, inner.y, 80.0))
  if spot == inner { return }

  // No tree or fence is within 13 m of the boundary, so nothing can be in the way from here.
  start = spot + angles.rotate(vec2(13.0 * rng.float(), 0.0), 7.0 * rng.float())
  on_lot = start.max(vec2(0.0, 0.0)).min(vec2(100.0, 80.0))
  while simulator.ask(:sim(:walk([any_spot(edit rng), on_lot]))).answer is not :done {}
  simulator.let_go_and_finish_walk()

  _ = simulator.ask(:point("P", Vec3.of(spot, 100.0)))
  loop {
    simulator.set_up_anywhere(edit rng)
    simulator.find_assistant()
    if simulator.target() == :assistant and simulator.ask(:stake("P")).answer is :aim(_) { break }
  }

  expect simulator.follow_directions(spot) is some(miss) and miss <= 0.010
}

// This seed can strand the assistant behind the tall fence, where the marks in sight are in a line.
test "steering goes on from a spot where no fit is accepted" { check_steering(92_000, reach: 2.0) }

test "directions lead to a revised point, even one that's too close to stake" (seed: u32) {
  var rng = random.new(seed), simulator = Simulator(seed)
  while not simulator.set_up(edit rng) {}
  expect simulator.steer_to(vec2(62.0, 47.0)) is not none
  simulator.find_assistant()

  // The instrument stands at 50,40, and nothing else is within 10 m of it.
  spot = vec2(50.0, 40.0) + angles.rotate(vec2(each(0.0, 1.0, 10.0), 0.0), 7.0 * rng.float())
  expect simulator.ask(:revise("P", Vec3.of(spot, 100.0))).answer is :done
  expect simulator.follow_directions(spot) is some(miss) and miss <= 0.010
}

// ## A whole day

type Step = set_up | bump(is_hard: Bool) | place | level | search | find_assistant | walk | flip
type Steps = List<Step> where it.size <= 20

test "a day's measurements are true, or say why they may not be" (seed: u32, steps: Steps) {
  var rng = random.new(seed), simulator = Simulator(seed)
  var is_set_up = false, has_moved = false, is_level = true, chosen: Reflector? = none
  for step in steps {
    match step {
      :set_up => {
        if simulator.set_up(edit rng) { (is_set_up, has_moved) = (true, false) }
        (is_level, chosen) = (true, simulator.target())
      }
      :bump(is_hard) => {
        _ = simulator.ask(:sim(:bump(if is_hard { 3600 } else { 100 })))
        (has_moved, is_level) = (true, is_level and not is_hard)
      }
      :place => if simulator.ask(:sim(:place(any_spot(edit rng)))).answer is :done {
        (has_moved, is_level) = (true, false)
      }
      :level => {
        _ = simulator.ask(:level)
        is_level = true
      }
      :search => {
        _ = simulator.ask(:search(rng.between(-angles.full_turn, angles.full_turn)))
        chosen = simulator.target()
      }
      :find_assistant => {
        simulator.find_assistant()
        chosen = simulator.target()
      }
      :walk => _ = simulator.ask(:sim(:walk([any_spot(edit rng)])))
      :flip => _ = simulator.ask(:flip)
    }

    for _ in 0..40 {
      simulator.tick()
      reply = simulator.ask(:measure(if rng.chance(0.5) { Faces.both } else { :current }))
      expect (reply.setup is :invalid) == has_moved
      expect (reply.answer is :refused(:station(:out_of_level))) == not is_level
      :measured(measurement, _) = reply.answer else continue
      expect (measurement.point is not none) == (is_set_up and not has_moved)
      expect simulator.target() == chosen or measurement.warnings.has(:relocked)
      simulator.check_against_truth(measurement)
    }
  }
}
