// The instrument's hidden alignment errors, and what they do to a reading.
import random
import ./angles { Face, Reading, degree }

// From 20" to 60" either way, which is enough for a caller to notice.
const least_error = 56
const most_error = 166

type Error = Int where -most_error <= it <= most_error

pub type Misalignment {
  collimation: Error,  // The line of sight isn't square to the axis that the telescope tilts on.
  axis_tilt: Error,    // That axis isn't level.
  index: Error,        // The vertical circle's zero isn't straight up.
}

pub fn Misalignment.new(edit rng: random.Rng) -> Misalignment {
  Misalignment { collimation: draw(edit rng), axis_tilt: draw(edit rng), index: draw(edit rng) }
}

fn draw(edit rng: random.Rng) -> Error {
  size = rng.between(least_error, most_error)
  if rng.chance(0.5) { size } else { -size }
}

// The errors grow without bound toward the zenith, but nothing on the lot is seen this steeply.
pub type Direction = Reading where 30 * degree <= it.vertical <= 150 * degree

// What the circles show when the telescope is centered on something in the direction `truth`.
pub fn Misalignment.reading(self, truth: Direction, face: Face) -> Reading {
  sideways = @sideways_error(truth)
  match face {
    :one => truth.plus(sideways, @index)
    :two => truth.flipped().plus(-sideways, @index)
  }
}

fn Misalignment.sideways_error(self, truth: Direction) -> Int {
  zenith = angles.to_radians(truth.vertical)
  steps = (F64(@collimation) + F64(@axis_tilt) * zenith.cos()) / zenith.sin()
  steps.round().to_int(-degree, degree) else panic("a direction isn't steep")
}

// Whatever the errors are, the mean of the two faces is exactly the true direction.
pub proof fn two_faces_cancel(errors: Misalignment, truth: Direction) {
  claim if errors.reading(truth, :one) returns one and errors.reading(truth, :two) returns two {
    angles.mean_of_faces(one, two) == truth and angles.straddle(truth, one, two)
  }
}
