// Angles as the instrument's circles count them, in whole steps of 0.0001 degree (0.36").
import vectors { Vec2, vec2, vec3 }
import ./marks { Point }

pub const degree = 10_000
pub const half_turn = 180 * degree
pub const full_turn = 360 * degree

pub type Angle = Int where 0 <= it < full_turn

pub fn wrap(steps: Int) -> Angle { steps.floor_mod(full_turn) }

// The shorter way round from one angle to another, which is positive if it's clockwise.
pub fn turn_between(from: Angle, to: Angle) -> Int {
  claim -half_turn <= result < half_turn and wrap(from + result) == to

  wrap(to - from + half_turn) - half_turn
}

pub fn from_radians(radians: F64) -> Angle {
  wrap((radians.to_degrees() * F64(degree)).round().to_int() else panic("an angle is finite"))
}

pub fn to_radians(steps: Int) -> F64 { (F64(steps) / F64(degree)).to_radians() }

// Turns a vector counterclockwise.
pub fn rotate(vector: Vec2<F64>, radians: F64) -> Vec2<F64> {
  vector.rotate(vec2(radians.cos(), radians.sin()))
}

// In face two, the telescope has been flipped over and turned to look at the same place.
pub type Face = one | two

// What the two circles show. `horizontal` runs clockwise from wherever its zero happens to lie, and
// `vertical` runs from straight up, so it's 90 degrees for a level sight in face one, and 270 in
// two.
pub data Reading { horizontal: Angle, vertical: Angle }

pub fn Reading.face(self) -> Face {
  if @vertical <= half_turn { :one } else { :two }
}

pub fn Reading.flipped(self) -> Reading {
  Reading { horizontal: wrap(@horizontal + half_turn), vertical: wrap(-@vertical) }
}

pub fn Reading.plus(self, horizontal: Int, vertical: Int) -> Reading {
  Reading { horizontal: wrap(@horizontal + horizontal), vertical: wrap(@vertical + vertical) }
}

// What a perfect instrument would show in face one. An offset's y is toward the circle's zero.
pub fn Reading.toward(offset: Point) -> Reading {
  Reading {
    horizontal: from_radians(offset.x.atan2(offset.y)),
    vertical: from_radians(offset.xy().length().atan2(offset.z)),
  }
}

// Undoes `toward`, for a reading in either face.
pub fn Reading.offset(self, distance: F64) -> Point {
  (bearing, zenith) = (to_radians(@horizontal), to_radians(@vertical))
  vec3(zenith.sin() * bearing.sin(), zenith.sin() * bearing.cos(), zenith.cos()).scale(distance)
}

// Averages a reading in each face, and gives the result in face one.
pub fn mean_of_faces(one: Reading, two: Reading) -> Reading {
  other = two.flipped()
  one.plus(
    turn_between(one.horizontal, other.horizontal) / 2,
    turn_between(one.vertical, other.vertical) / 2,
  )
}

// Two readings are no more than `steps` apart on either circle, by the shorter way round.
pub spec fn are_within(steps: Int, a: Reading, b: Reading) -> Bool {
  (sideways, downward) = ((a.horizontal - b.horizontal).abs(), (a.vertical - b.vertical).abs())
  min(sideways, 3_600_000 - sideways) <= steps and min(downward, 3_600_000 - downward) <= steps
}

// Seen from face one, the two faces are a little to either side of `truth`, by the same amount.
pub spec fn straddle(truth: Reading, one: Reading, two: Reading) -> Bool {
  other = two.flipped()
  are_within(degree, truth, one)
    and turn_between(truth.horizontal, one.horizontal)
      == turn_between(other.horizontal, truth.horizontal)
    and turn_between(truth.vertical, one.vertical) == turn_between(other.vertical, truth.vertical)
}

// However far apart such faces are, their mean is off by no more than each was misread.
pub proof fn mean_has_only_noise(
  truth: Reading,
  one: Reading,
  two: Reading,
  read_one: Reading,
  read_two: Reading,
) {
  require straddle(truth, one, two), are_within(3, one, read_one), are_within(3, two, read_two)
  claim are_within(3, truth, mean_of_faces(read_one, read_two))
}
