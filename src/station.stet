// The instrument as a whole, and the rules for what it will and won't report.
import random
import ./angles { Reading }
import ./lot { Spot }
import ./marks { Mark, Point }
import ./resection { BadFit, Sight }
import ./setup { Setup, SetupChange }
import ./telescope { Sweep, Telescope }
import ./warnings { Warning }
import ./world { Echo, Tilt, World }

// The most that noise adds to one reading, either way.
const angle_noise = 3  // about 1"
const distance_noise = 0.001

// Why the instrument didn't do as it was told, or the tripod or the assistant couldn't be moved.
pub type StationRefusal = no_target | lost_sight | target_moving | out_of_level | no_room

pub type LockState = unlocked | locked | coasting

// Where the telescope is pointing.
pub data Aim { reading: Reading, lock: LockState, warnings: List<Warning> }

// Whether to measure in the face that the telescope is in, or in both.
pub type Faces = current | both

pub data Measurement {
  reading: Reading,
  distance: F64,
  faces: Faces,
  point: Point?,  // the reflector's coordinates, if the setup is valid
  warnings: List<Warning>,
}

pub type Station {
  pub readonly world: World,
  pub readonly telescope: Telescope,
  pub readonly setup: Setup = :unset,
  pub readonly sights: List<Sight> = [],
  pub readonly ticks: Int = 0,
  noise: random.Rng,
}
  // One mark can't count twice toward a fit.
  claim every mark: Mark { @sights.count(sight => sight.mark == mark) <= 1 }
  // No setup or sight outlasts a movement of the tripod.
  claim every method {
    (identical(@world.tripod.position, old @world.tripod.position)
        and identical(@world.tripod.heading, old @world.tripod.heading))
      or (@setup is :invalid and @sights.is_empty())
  }
  // Only a fit makes up for that.
  claim every method except [fit] {
    if old @setup is :invalid { @setup is :invalid }
  }
  // It never comes level by itself.
  claim every method except [level] {
    if old @world.tripod.tilt > 180 { @world.tripod.tilt > 180 }
  }

pub fn Station.new(seed: Int) -> Station {
  Station { world: World(seed), telescope: Telescope(), noise: random.stream(seed, 1) }
}

// ## The assistant

pub fn Station.send_assistant(edit self, route: [Spot]) {
  if not @world.assistant.walk(route) { fail StationRefusal.no_room }
}

pub fn Station.tick(edit self) {
  @ticks += 1
  @world.assistant.step()
  if @telescope.lock is not none { @telescope.follow(@world.echoes()) }
}

// ## The tripod

pub fn Station.level(edit self) {
  @world.level_tripod()
  @telescope.recenter(@world.echoes())
}

pub fn Station.bump(edit self, tilt: Tilt) {
  claim @setup is :invalid and @sights.is_empty()
  claim @world.tripod.tilt == max(tilt, old @world.tripod.tilt)

  @world.bump_tripod(tilt)
  @invalidate_setup()
  @telescope.recenter(@world.echoes())
}

pub fn Station.place(edit self, spot: Spot) {
  claim if succeeds {
    @setup is :invalid and @sights.is_empty() and @world.tripod.tilt > 180
  }

  if not lot.has_room_at(spot) { fail StationRefusal.no_room }
  @world.place_tripod(spot)
  @invalidate_setup()
  @telescope = Telescope()
}

fn Station.invalidate_setup(edit self) {
  @setup = :invalid
  @sights.clear()
}

// ## Aiming

pub fn Station.aim(self) -> Aim {
  lock = match @telescope.lock {
    none => LockState.unlocked
    some(held) => if held.is_coasting() { :coasting } else { :locked }
  }

  Aim {
    reading: @telescope.pointing,
    lock,
    warnings: warnings.of_aim(@telescope.lock, @world.tripod),
  }
}

pub fn Station.turn_to(edit self, reading: Reading) { @telescope.turn_to(reading) }

pub fn Station.flip(edit self) { @telescope.flip(@world.echoes()) }

pub fn Station.lock_nearest(edit self) {
  @telescope.lock_nearest(@world.echoes())
  if @telescope.lock is none { fail StationRefusal.no_target }
}

pub fn Station.search(edit self, sweep: Sweep) {
  @telescope.search(sweep, @world.echoes())
  if @telescope.lock is none { fail StationRefusal.no_target }
}

// ## Measuring

// Measures the target, with the warnings of a shot. `sight` does the same for a sight.
pub fn Station.measure(edit self, faces: Faces) -> Measurement {
  claim succeeds == @is_ready_for(faces)
  claim if succeeds { (result.point is not none) == (@setup is :valid(_)) }
  claim if succeeds { @passes_on_lock_warnings(result) }

  // These three are only for sights, for directions and for angles.
  claim if succeeds { not result.warnings.has(:mark_mismatch) }
  claim if succeeds { not result.warnings.has(:on_mark) }
  claim if succeeds { not result.warnings.has(:out_of_level) }

  var shot = @measure_without_warnings(faces)
  shot.warnings = warnings.of_shot(@telescope.lock, @setup, @sights)
  shot
}

// Every distance that a caller gets comes from here, through `measure` or `sight`.
fn Station.measure_without_warnings(edit self, faces: Faces) -> Measurement {
  claim if succeeds { @has_clear_shot() }
  claim succeeds == @is_ready_for(faces)
  claim if @world.tripod.tilt > 180 { fails :out_of_level }
  claim if succeeds { (result.point is not none) == (@setup is :valid(_)) }
  claim if succeeds { result.faces == faces and result.warnings.is_empty() }

  // Both faces give the true direction to 3 steps, or about 1", whatever the alignment errors are.
  claim if succeeds and faces is :both and @telescope.lock is some(held) {
    angles.are_within(3, @world.true_direction(held.target), result.reading)
  }

  // The coordinates are where the angles and the distance that come with them lead.
  claim if succeeds and @setup is :valid(pose) {
    identical(result.point, some(pose.locate(result.reading.offset(result.distance))))
  }

  if not @world.tripod.is_level() { fail StationRefusal.out_of_level }
  lock = @telescope.lock else fail StationRefusal.no_target
  if lock.is_coasting() { fail StationRefusal.lost_sight }
  echo = @world.echo(lock.target) else fail StationRefusal.lost_sight
  if faces is :both and @world.is_moving(lock.target) { fail StationRefusal.target_moving }

  (reading, distance) = match faces {
    :current => shoot(echo, @telescope.pointing.face(), edit @noise)
    :both => {
      (one, first_distance) = shoot(echo, :one, edit @noise)
      (two, second_distance) = shoot(echo, :two, edit @noise)
      proof angles.mean_has_only_noise(
        @world.true_direction(lock.target),
        echo.face_one,
        echo.face_two,
        one,
        two,
      )
      (angles.mean_of_faces(one, two), (first_distance + second_distance) / 2.0)
    }
  }

  point = if @setup is :valid(pose) { pose.locate(reading.offset(distance)) } else { none }
  Measurement { reading, distance, faces, point, warnings: [] }
}

// The instrument is level to within 3', and nothing stands between it and its target.
pub spec fn Station.has_clear_shot(self) -> Bool {
  @world.tripod.tilt <= 180 and @telescope.lock is some(lock) and @world.is_in_sight(lock.target)
}

// It has a clear shot at a target that it hasn't lost, that's in range, and that keeps still if it
// has to be measured twice.
pub spec fn Station.is_ready_for(self, faces: Faces) -> Bool {
  lock = @telescope.lock else return false
  range = (@world.position_of(lock.target) - @world.tripod.position).xy().length()
  is_walking = lock.target is :assistant and @world.assistant.is_walking()
  @has_clear_shot()
    and not lock.is_coasting()
    and not (range < 1.5)
    and not (faces is :both and is_walking)
}

// A measurement has `crowded` and `relocked` just when the lock does.
spec fn Station.passes_on_lock_warnings(self, measurement: Measurement) -> Bool {
  lock = @telescope.lock else return true
  measurement.warnings.has(:crowded) == lock.is_crowded
    and measurement.warnings.has(:relocked) == lock.was_relocked
}

fn shoot(echo: Echo, face: angles.Face, edit noise: random.Rng) -> (Reading, F64) {
  claim angles.are_within(3, echo.reading(face), result.0)

  sideways = noise.between(-angle_noise, angle_noise)
  downward = noise.between(-angle_noise, angle_noise)
  farther = world.jitter(edit noise, distance_noise)
  (echo.reading(face).plus(sideways, downward), echo.distance + farther)
}

// ## Setting up

// Measures the locked reflector in both faces, and keeps that as the sight of `mark`.
pub fn Station.sight(edit self, mark: Mark) -> Measurement {
  claim if succeeds { @passes_on_lock_warnings(result) }
  claim if succeeds {
    every warning in result.warnings { warning is (:crowded | :relocked | :mark_mismatch) }
  }

  claim if succeeds {
    taken = Sight { mark, reading: result.reading, distance: result.distance }
    result.warnings.has(:mark_mismatch)
      == warnings.is_mark_mismatch_spec(old @setup, old @sights, taken)
  }

  claim if fails { identical(@sights, old @sights) }

  // A sight is kept even if it's warned of, so that the fit can judge it.
  claim if succeeds {
    @sights.last() is some(kept)
      and identical(kept, Sight { mark, reading: result.reading, distance: result.distance })
  }

  var measurement = @measure_without_warnings(:both)
  sight = Sight { mark, reading: measurement.reading, distance: measurement.distance }
  measurement.warnings = warnings.of_sight(@telescope.lock, @setup, @sights, sight)
  @forget(mark)
  @sights.push(sight)
  measurement
}

pub fn Station.forget(edit self, mark: Mark) { @sights.retain(sight => sight.mark != mark) }

pub fn Station.forget_all(edit self) { @sights.clear() }

pub fn Station.fit(edit self) -> SetupChange fails BadFit {
  claim if resection.are_sound(@sights) { succeeds }
  claim if succeeds { resection.are_well_placed(@sights) and @setup is :valid(_) }
  claim if succeeds {
    @setup is :valid(pose)
      and identical(pose, result.fit.pose)
      and resection.lands_on_marks(pose, @sights)
  }

  claim if fails { identical(@setup, old @setup) }

  @setup.adopt(resection.fit(@sights))
}
