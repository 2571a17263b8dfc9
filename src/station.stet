// The instrument as a whole, and the rules for what it will and won't report.
import random
import ./angles { Reading }
import ./lot { Spot }
import ./telescope { Sweep, Telescope }
import ./world { Echo, Tilt, World }

// The most that noise adds to one reading, either way.
const angle_noise = 3  // about 1"
const distance_noise = 0.001

// Why a command wasn't carried out.
pub type Refusal = no_target | lost_sight | out_of_level | no_room

// A reason to doubt what's reported.
pub type Warning = crowded | out_of_level

pub type LockState = unlocked | locked

// Where the telescope is pointing.
pub data Aim { reading: Reading, lock: LockState, warnings: List<Warning> }

// Whether to measure in the face that the telescope is in, or in both.
pub type Faces = current | both

pub data Measurement { reading: Reading, distance: F64, faces: Faces, warnings: List<Warning> }

pub type Station { pub readonly world: World, pub readonly telescope: Telescope, noise: random.Rng }

pub fn Station.new(seed: Int) -> Station {
  Station { world: World(seed), telescope: Telescope(), noise: random.stream(seed, 1) }
}

// ## The tripod

pub fn Station.level(edit self) {
  @world.level_tripod()
  @telescope.recenter(@world.echoes())
}

pub fn Station.bump(edit self, tilt: Tilt) {
  @world.bump_tripod(tilt)
  @telescope.recenter(@world.echoes())
}

pub fn Station.place(edit self, spot: Spot) {
  if not lot.has_room_at(spot) { fail Refusal.no_room }
  @world.place_tripod(spot)
  @telescope = Telescope()
}

// ## Aiming

pub fn Station.aim(self) -> Aim {
  lock = if @telescope.lock is none { LockState.unlocked } else { :locked }
  Aim { reading: @telescope.pointing, lock, warnings: @warnings() }
}

fn Station.warnings(self) -> List<Warning> {
  var warnings = List<Warning>()
  if @telescope.lock is some(lock) {
    if lock.is_crowded { warnings.push(:crowded) }
  }

  if not @world.tripod.is_level() { warnings.push(:out_of_level) }
  warnings
}

pub fn Station.turn_to(edit self, reading: Reading) { @telescope.turn_to(reading) }

pub fn Station.flip(edit self) { @telescope.flip(@world.echoes()) }

pub fn Station.lock_nearest(edit self) {
  @telescope.lock_nearest(@world.echoes())
  if @telescope.lock is none { fail Refusal.no_target }
}

pub fn Station.search(edit self, sweep: Sweep) {
  @telescope.search(sweep, @world.echoes())
  if @telescope.lock is none { fail Refusal.no_target }
}

// ## Measuring

// Every distance that a caller gets comes from here.
pub fn Station.measure(edit self, faces: Faces) -> Measurement {
  claim if succeeds { @has_clear_shot() }

  if not @world.tripod.is_level() { fail Refusal.out_of_level }
  lock = @telescope.lock else fail Refusal.no_target
  echo = @world.echo(lock.target) else fail Refusal.lost_sight
  (reading, distance) = match faces {
    :current => shoot(echo, @telescope.pointing.face(), edit @noise)
    :both => {
      (one, first_distance) = shoot(echo, :one, edit @noise)
      (two, second_distance) = shoot(echo, :two, edit @noise)
      (angles.mean_of_faces(one, two), (first_distance + second_distance) / 2.0)
    }
  }

  Measurement { reading, distance, faces, warnings: @warnings() }
}

// The instrument is level to within 3', and nothing stands between it and its target.
pub spec fn Station.has_clear_shot(self) -> Bool {
  @world.tripod.tilt <= 180 and @telescope.lock is some(lock) and @world.is_in_sight(lock.target)
}

fn shoot(echo: Echo, face: angles.Face, edit noise: random.Rng) -> (Reading, F64) {
  sideways = noise.between(-angle_noise, angle_noise)
  downward = noise.between(-angle_noise, angle_noise)
  farther = world.jitter(edit noise, distance_noise)
  (echo.reading(face).plus(sideways, downward), echo.distance + farther)
}
