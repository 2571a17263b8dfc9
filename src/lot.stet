// The made-up lot: its ground, its trees and fences, and what they hide.
import vectors { Vec2, Vec3, vec2 }
import ./marks { Point }

// A place on the plan, in meters east and north of the lot's southwest corner.
pub type Spot = Vec2<F64>

const width = 100.0
const depth = 80.0
const fence_thickness = 0.1
const elbow_room = 0.25  // How far a person or a tripod keeps from an obstacle.

// A tree is taller than any line of sight, but one can pass over a low fence.
type Obstacle = tree(center: Spot, radius: F64) | fence(from: Spot, to: Spot, height: F64)

const obstacles: List<Obstacle> = [
  :tree(vec2(58.0, 52.0), 0.4),
  :tree(vec2(35.0, 45.0), 0.6),
  :tree(vec2(25.0, 32.0), 0.5),
  :tree(vec2(76.0, 52.0), 0.8),
  :tree(vec2(40.0, 62.0), 1.2),
  :fence(vec2(40.0, 22.0), vec2(66.0, 22.0), 2.4),
  :fence(vec2(20.0, 52.0), vec2(32.0, 66.0), 1.1),
]

// The ground is a gentle, even slope, so it never hides anything.
fn ground_height(spot: Spot) -> F64 { 100.0 + 0.02 * spot.x + 0.01 * spot.y }

pub fn above(spot: Spot, height: F64) -> Point { Vec3.of(spot, ground_height(spot) + height) }

fn height_above_ground(point: Point) -> F64 { point.z - ground_height(point.xy()) }

// Whether light gets from one point to the other.
pub fn is_clear(from: Point, to: Point) -> Bool {
  not obstacles.any(obstacle => obstacle.blocks(from, to, 0.0))
}

// Whether there's room to walk in a straight line between two spots, without leaving the lot.
pub fn has_room_between(from: Spot, to: Spot) -> Bool {
  is_inside(from)
    and is_inside(to)
    and not obstacles.any(obstacle => obstacle.blocks(above(from, 0.0), above(to, 0.0), elbow_room))
}

pub fn has_room_at(spot: Spot) -> Bool { has_room_between(spot, spot) }

pub fn nearest_inside(spot: Spot) -> Spot {
  vec2(spot.x.clamp(0.0, width), spot.y.clamp(0.0, depth))
}

fn is_inside(spot: Spot) -> Bool { 0.0 <= spot.x <= width and 0.0 <= spot.y <= depth }

// Whether the straight line between two points meets the obstacle, once that's widened by `margin`.
fn Obstacle.blocks(self, from: Point, to: Point, margin: F64) -> Bool {
  match self {
    :tree(center, radius) => distance_to_segment(center, from.xy(), to.xy()) <= radius + margin
    :fence(start, end, height) => {
      // Measured along it, across it and up from the ground, a fence is a box.
      length = (end - start).length()
      along = (end - start).scale(1.0 / length)
      (a, b) = (from.xy() - start, to.xy() - start)
      reach = fence_thickness / 2.0 + margin
      spans = [
        span_between(along.dot(a), along.dot(b), -margin, length + margin),
        span_between(along.cross(a), along.cross(b), -reach, reach),
        span_between(height_above_ground(from), height_above_ground(to), -F64.infinity(), height),
      ]

      var enters = 0.0, leaves = 1.0
      for span in spans {
        (first, last) = span else return false
        enters = max(enters, first)
        leaves = min(leaves, last)
      }

      enters <= leaves
    }
  }
}

// A value goes evenly from `start` at time 0 to `end` at time 1. Returns the first and last times
// at which it's between `low` and `high`, or none if it never is.
fn span_between(start: F64, end: F64, low: F64, high: F64) -> (F64, F64)? {
  if start == end {
    return if low <= start <= high { (0.0, 1.0) } else { none }
  }

  (at_low, at_high) = ((low - start) / (end - start), (high - start) / (end - start))
  (min(at_low, at_high), max(at_low, at_high))
}

fn distance_to_segment(spot: Spot, from: Spot, to: Spot) -> F64 {
  line = to - from
  if line.length_squared() == 0.0 { return (spot - from).length() }
  nearest = from.mix(to, ((spot - from).dot(line) / line.length_squared()).clamp(0.0, 1.0))
  (spot - nearest).length()
}
