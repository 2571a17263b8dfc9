// Works out where the instrument stands and which way it's turned, from sights of known marks.
import math
import vectors { Vec3 }
import ./angles { Reading, degree, rotate }
import ./marks { Mark, Point }

const min_marks = 3  // Two would fix a position, but couldn't show that one of them was wrong.
const min_triangle_mm = 10_000
const min_spread = 45 * degree
const max_residual = 0.010

// A measurement in both faces, of a reflector that the caller says is on `mark`.
pub data Sight { mark: Mark, reading: Reading, distance: F64 }

pub fn Sight.offset(self) -> Point { @reading.offset(@distance) }

// `heading` is the bearing of the horizontal circle's zero, in radians clockwise from north.
pub data Pose { position: Point, heading: F64 }

// The lot's coordinates for something at `offset` from the instrument.
pub fn Pose.locate(self, offset: Point) -> Point {
  @position + Vec3.of(rotate(offset.xy(), -@heading), offset.z)
}

// Undoes `locate`.
pub fn Pose.offset_of(self, point: Point) -> Point {
  offset = point - @position
  Vec3.of(rotate(offset.xy(), @heading), offset.z)
}

// How far a sight lands from its mark's published coordinates.
pub fn Pose.residual(self, sight: Sight) -> F64 {
  (@locate(sight.offset()) - sight.mark.published()).length()
}

pub data Fit { pose: Pose, worst_mark: Mark, worst_residual: F64 }

pub type BadFit =
  | too_few_marks
  | marks_in_line  // or bunched together
  | narrow_view
  | misfit(worst_mark: Mark, worst_residual: F64)

pub fn fit(sights: [Sight]) -> Fit fails BadFit {
  claim if succeeds { are_well_placed(sights) }
  claim if are_well_placed(sights) and sights.size >= 3 { succeeds or fails :misfit(_, _) }
  claim if succeeds { lands_on_marks(result.pose, sights) }
  claim if fails :misfit(_, _) { not lands_on_marks(least_squares(sights), sights) }

  // Marks on one straight line never give a position.
  claim if succeeds {
    any a in sights {
      any b in sights {
        any c in sights { twice_area(a.mark, b.mark, c.mark) != 0 }
      }
    }
  }

  if sights.size < min_marks { fail BadFit.too_few_marks }
  if not has_stout_triangle(sights) { fail BadFit.marks_in_line }
  if not has_wide_view(sights) { fail BadFit.narrow_view }

  pose = least_squares(sights)
  worst = sights.max_by(sight => pose.residual(sight)) else panic("there are sights")
  worst_residual = pose.residual(worst)

  // This asks of each sight, since `max_by` would pass over a residual that's NaN.
  if not sights.all(sight => pose.residual(sight) <= max_residual) {
    fail BadFit.misfit(worst.mark, worst_residual)
  }

  Fit { pose, worst_mark: worst.mark, worst_residual }
}

// The turn and shift that bring the sights closest to their marks. With distances as well as angles
// this has a closed form, and there's no danger circle as there is with angles alone.
fn least_squares(sights: [Sight]) -> Pose {
  seen_center = mean(sights.map(sight => sight.offset()))
  known_center = mean(sights.map(sight => sight.mark.published()))
  pairs = sights.map(
    sight => ((sight.offset() - seen_center).xy(), (sight.mark.published() - known_center).xy())
  )
  sine = math.sum_of(pairs, ((seen, known)) => known.cross(seen))
  cosine = math.sum_of(pairs, ((seen, known)) => known.dot(seen))

  turned = Pose { position: Vec3.zero(), heading: sine.atan2(cosine) }
  Pose { ..turned, position: known_center - turned.locate(seen_center) }
}

fn mean(points: [Point]) -> Point {
  var total: Point = Vec3.zero()
  for point in points { total += point }
  total.scale(1.0 / F64(points.size))
}

// ## Where the marks have to be

fn has_stout_triangle(sights: [Sight]) -> Bool {
  sights.any(a => sights.any(b => sights.any(c => is_stout(a.mark, b.mark, c.mark))))
}

// A triangle is at its thinnest across its longest side.
fn is_stout(a: Mark, b: Mark, c: Mark) -> Bool {
  claim result == (stands_off(a, b, c) and stands_off(b, c, a) and stands_off(c, a, b))

  (ab, bc, ca) = (side(a, b), side(b, c), side(c, a))
  longest_squared = max(length_squared(ab), max(length_squared(bc), length_squared(ca)))
  cross = ab.0 * bc.1 - ab.1 * bc.0
  cross != 0 and cross * cross >= longest_squared * min_triangle_mm * min_triangle_mm
}

fn side(from: Mark, to: Mark) -> (i128, i128) {
  (to.east_mm - from.east_mm, to.north_mm - from.north_mm)
}

fn length_squared(side: (i128, i128)) -> i128 { side.0 * side.0 + side.1 * side.1 }

fn has_wide_view(sights: [Sight]) -> Bool {
  claim result == has_wide_view_spec(sights)

  sights.any(
    a => sights.any(
      b => angles.turn_between(a.reading.horizontal, b.reading.horizontal).abs() >= min_spread
    )
  )
}

// Every sight lands within 10 mm of its mark.
pub spec fn lands_on_marks(pose: Pose, sights: [Sight]) -> Bool {
  every sight in sights { pose.residual(sight) <= 0.010 }
}

// The marks are well placed, and the best fit to them leaves none more than 10 mm out.
pub spec fn are_sound(sights: [Sight]) -> Bool {
  sights.size >= 3 and are_well_placed(sights) and lands_on_marks(least_squares(sights), sights)
}

// Three of the marks each stand 10 m or more off the line through the other two, and two of the
// sights are 45 degrees or more apart.
pub spec fn are_well_placed(sights: [Sight]) -> Bool {
  (any a in sights {
    any b in sights {
      any c in sights {
        stands_off(a.mark, b.mark, c.mark)
          and stands_off(b.mark, c.mark, a.mark)
          and stands_off(c.mark, a.mark, b.mark)
      }
    }
  }) and has_wide_view_spec(sights)
}

spec fn has_wide_view_spec(sights: [Sight]) -> Bool {
  any a in sights {
    any b in sights {
      45 * degree <= (a.reading.horizontal - b.reading.horizontal).abs() <= 315 * degree
    }
  }
}

spec fn stands_off(mark: Mark, from: Mark, to: Mark) -> Bool {
  (east, north) = (to.east_mm - from.east_mm, to.north_mm - from.north_mm)
  area = twice_area(mark, from, to)
  from != to and area * area >= (east * east + north * north) * 10_000 * 10_000
}

spec fn twice_area(a: Mark, b: Mark, c: Mark) -> Int {
  a.east_mm * (b.north_mm - c.north_mm)
    + b.east_mm * (c.north_mm - a.north_mm)
    + c.east_mm * (a.north_mm - b.north_mm)
}
