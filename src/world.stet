// The truth that the instrument has to work out: where it and the reflectors really are.
import math { tau }
import random
import vectors { Vec3, vec2, vec3 }
import ./alignment { Direction, Misalignment }
import ./angles { Face, Reading }
import ./lot { Spot }
import ./marks { Mark, Point }

const first_spot: Spot = vec2(50.0, 40.0)
const instrument_height = 1.6
const min_range = 1.5  // The optics can't make out a reflector that's nearer than this on the plan.

// The sign and the vest aren't prisms, but the instrument can't tell.
pub type Reflector = mark(Mark) | post | shed | sign | vest

const reflectors: List<Reflector> =
  Mark.all.map(mark => Reflector.mark(mark)) + [Reflector.post, :shed, :sign, :vest]

// Light that comes back from a reflector, and what the circles show when they're centered on it.
pub data Echo { source: Reflector, face_one: Reading, face_two: Reading, distance: F64 }

pub fn Echo.reading(self, face: Face) -> Reading {
  match face {
    :one => @face_one
    :two => @face_two
  }
}

pub data Tripod {
  position: Point,  // where the telescope's axes cross
  heading: F64,     // of the horizontal circle's zero, in radians clockwise from north
}

pub type World { pub readonly tripod: Tripod, errors: Misalignment }

pub fn World.new(seed: Int) -> World {
  var rng = random.new(seed)
  errors = Misalignment(edit rng)
  tripod = Tripod { position: lot.above(first_spot, instrument_height), heading: tau * rng.float() }
  World { tripod, errors }
}

pub fn World.position_of(self, reflector: Reflector) -> Point {
  match reflector {
    :mark(:h) => Mark.h.published() + vec3(0.07, -0.05, 0.0)  // A truck has run over it.
    :mark(mark) => mark.published()
    :post => lot.above(vec2(26.0, 64.0), 1.5)  // beyond the low fence
    :shed => lot.above(vec2(72.0, 30.0), 2.2)
    :sign => lot.above(vec2(93.0, 73.5), 1.8)  // just past mark B
    :vest => lot.above(vec2(64.0, 22.2), 1.8)  // hung on the tall fence
  }
}

// Whether nothing stands between the instrument and a reflector.
pub fn World.is_in_sight(self, reflector: Reflector) -> Bool {
  lot.is_clear(@tripod.position, @position_of(reflector))
}

pub fn World.echo(self, source: Reflector) -> Echo? {
  claim if result is some(echo) { echo.source == source and @is_in_sight(source) }

  offset = @position_of(source) - @tripod.position
  if offset.xy().length() < min_range or not @is_in_sight(source) { return none }

  direction = @tripod.direction_of(offset)
  Echo {
    source,
    face_one: @errors.reading(direction, :one),
    face_two: @errors.reading(direction, :two),
    distance: offset.length(),
  }
}

// The echo of every reflector that the instrument could see, wherever it's pointing now.
pub fn World.echoes(self) -> List<Echo> { reflectors.filter_map(source => @echo(source)) }

fn Tripod.direction_of(self, offset: Point) -> Direction {
  Reading.toward(Vec3.of(offset.xy().rotate(vec2(@heading.cos(), @heading.sin())), offset.z))
}
