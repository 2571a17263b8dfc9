// The truth that the instrument has to work out: where it and the reflectors really are.
import math { tau }
import random
import vectors { vec2, vec3 }
import ./alignment { Direction, Misalignment }
import ./angles { Face, Reading, rotate }
import ./assistant { Assistant }
import ./lot { Spot }
import ./marks { Mark, Point }

const first_spot: Spot = vec2(50.0, 40.0)
const instrument_height = 1.6

// The optics can't make out a reflector that's nearer than this on the plan.
pub const min_range = 1.5

// How far the instrument leans, in seconds of arc.
pub type Tilt = Int where 0 <= it <= 3600

const max_level_tilt = 180  // Up to this much, the compensator corrects the angles.
const tilt_when_placed = 1800
const max_bump_shift = 0.03
const max_bump_twist = 0.25  // degrees

// The sign and the vest aren't prisms, but the instrument can't tell.
pub type Reflector = mark(Mark) | post | shed | sign | vest | assistant

const reflectors: List<Reflector> =
  Mark.all.map(mark => Reflector.mark(mark)) + [Reflector.post, :shed, :sign, :vest, :assistant]

pub fn Reflector.label(self) -> Text {
  match self {
    :mark(mark) => mark.label()
    :post => "post"
    :shed => "shed"
    :sign => "sign"
    :vest => "vest"
    :assistant => "assistant"
  }
}

// Light that comes back from a reflector, and what the circles show when they're centered on it.
pub data Echo { source: Reflector, face_one: Reading, face_two: Reading, distance: F64 }

pub fn Echo.reading(self, face: Face) -> Reading {
  match face {
    :one => @face_one
    :two => @face_two
  }
}

pub data Tripod {
  position: Point,  // where the telescope's axes cross
  heading: F64,     // of the horizontal circle's zero, in radians clockwise from north
  tilt: Tilt,
}

pub fn Tripod.is_level(self) -> Bool { @tilt <= max_level_tilt }

pub type World {
  pub readonly tripod: Tripod,
  pub assistant: Assistant,
  tripod_spot: Spot,  // Where it was put. Bumps jog it around here, as far as there's room.
  errors: Misalignment,
  rng: random.Rng,
}

pub fn World.new(seed: Int) -> World {
  var rng = random.new(seed)
  errors = Misalignment(edit rng)
  tripod = set_down(first_spot, 0, edit rng)
  World { tripod, assistant: Assistant(), tripod_spot: first_spot, errors, rng }
}

// ## The tripod

fn set_down(spot: Spot, tilt: Tilt, edit rng: random.Rng) -> Tripod {
  Tripod { position: lot.above(spot, instrument_height), heading: tau * rng.float(), tilt }
}

pub fn World.place_tripod(edit self, spot: Spot) {
  @tripod = set_down(spot, tilt_when_placed, edit @rng)
  @tripod_spot = spot
}

// Shifts and twists the tripod a little, and leaves it leaning by at least `tilt`.
pub fn World.bump_tripod(edit self, tilt: Tilt) {
  shift = vec2(jitter(edit @rng, max_bump_shift), jitter(edit @rng, max_bump_shift))
  spot = @tripod_spot + shift
  if lot.has_room_at(spot) { @tripod.position = lot.above(spot, instrument_height) }
  @tripod.heading += jitter(edit @rng, max_bump_twist).to_radians()
  @tripod.tilt = max(@tripod.tilt, tilt)
}

pub fn World.level_tripod(edit self) { @tripod.tilt = 0 }

// A random amount of up to `most`, either way.
pub fn jitter(edit rng: random.Rng, most: F64) -> F64 { most * (2.0 * rng.float() - 1.0) }

// ## Reflectors

pub fn World.position_of(self, reflector: Reflector) -> Point {
  match reflector {
    :mark(:h) => Mark.h.published() + vec3(0.07, -0.05, 0.0)  // A truck has run over it.
    :mark(mark) => mark.published()
    :post => lot.above(vec2(26.0, 64.0), 1.5)  // beyond the low fence
    :shed => lot.above(vec2(72.0, 30.0), 2.2)
    :sign => lot.above(vec2(93.0, 73.5), 1.8)  // just past mark B
    :vest => lot.above(vec2(64.0, 22.2), 1.8)  // hung on the tall fence
    :assistant => @assistant.reflector()
  }
}

pub fn World.is_moving(self, reflector: Reflector) -> Bool {
  reflector is :assistant and @assistant.is_walking()
}

// Whether nothing stands between the instrument and a reflector.
pub fn World.is_in_sight(self, reflector: Reflector) -> Bool {
  lot.is_clear(@tripod.position, @position_of(reflector))
}

// What an instrument with no alignment errors would read in face one.
pub fn World.true_direction(self, reflector: Reflector) -> Direction {
  @tripod.direction_of(@position_of(reflector) - @tripod.position)
}

pub fn World.echo(self, source: Reflector) -> Echo? {
  claim if result is some(echo) { echo.source == source and @is_in_sight(source) }
  claim if result is some(echo) {
    angles.straddle(@true_direction(source), echo.face_one, echo.face_two)
  }

  offset = @position_of(source) - @tripod.position
  if offset.xy().length() < min_range or not @is_in_sight(source) { return none }

  direction = @true_direction(source)
  proof alignment.two_faces_cancel(@errors, direction)
  Echo {
    source,
    face_one: @errors.reading(direction, :one),
    face_two: @errors.reading(direction, :two),
    distance: offset.length(),
  }
}

// The echo of every reflector that the instrument could see, wherever it's pointing now.
pub fn World.echoes(self) -> List<Echo> { reflectors.filter_map(source => @echo(source)) }

fn Tripod.direction_of(self, offset: Point) -> Direction {
  turned = rotate(offset.xy(), @heading)

  // The instrument leans toward its circle's zero.
  lean = if @is_level() { 0.0 } else { (F64(@tilt) / 3600.0).to_radians() }
  leaned = rotate(vec2(turned.y, offset.z), lean)
  Reading.toward(vec3(turned.x, leaned.x, leaned.y))
}
