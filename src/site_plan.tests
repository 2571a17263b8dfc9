// The lot as README.md describes it, for tests to judge the program by. It shares neither its data
// nor its geometry with lot.stet, so that a slip there can't be repeated here.
import ./marks { Point }

pub data Tree { east: F64, north: F64, radius: F64 }

pub const trees: List<Tree> = [
  Tree { east: 58.0, north: 52.0, radius: 0.4 },
  Tree { east: 35.0, north: 45.0, radius: 0.6 },
  Tree { east: 25.0, north: 32.0, radius: 0.5 },
  Tree { east: 76.0, north: 52.0, radius: 0.8 },
  Tree { east: 40.0, north: 62.0, radius: 1.2 },
]

type Corner = (F64, F64)

const tall_fence: List<Corner> = [(40.0, 21.95), (66.0, 21.95), (66.0, 22.05), (40.0, 22.05)]

// Whether a tree or a fence stands between the instrument and a reflector. Those are all above the
// low fence and below the top of the tall one, so this only has to look at the plan.
pub fn is_obstructed(from: Point, to: Point) -> Bool {
  start = (from.x, from.y)
  end = (to.x, to.y)
  trees.any(tree => tree.is_met_by(start, end)) or any side in 0..4 {
    do_cross(start, end, tall_fence[side], tall_fence[(side + 1) % 4])
  }
}

// Solves for where the line enters the trunk, as a fraction of its length.
fn Tree.is_met_by(self, start: Corner, end: Corner) -> Bool {
  (east, north) = (start.0 - @east, start.1 - @north)
  (eastward, northward) = (end.0 - start.0, end.1 - start.1)
  a = eastward * eastward + northward * northward
  b = 2.0 * (east * eastward + north * northward)
  c = east * east + north * north - @radius * @radius
  discriminant = b * b - 4.0 * a * c
  discriminant >= 0.0 and 0.0 <= (-b - discriminant.sqrt()) / (2.0 * a) <= 1.0
}

fn do_cross(a: Corner, b: Corner, c: Corner, d: Corner) -> Bool {
  is_left_of(a, c, d) != is_left_of(b, c, d) and is_left_of(c, a, b) != is_left_of(d, a, b)
}

fn is_left_of(corner: Corner, from: Corner, to: Corner) -> Bool {
  (to.0 - from.0) * (corner.1 - from.1) > (to.1 - from.1) * (corner.0 - from.0)
}
