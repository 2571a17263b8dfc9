import random
import ./site_plan

fn eye(east: F64, north: F64) -> Point { above(vec2(east, north), 1.6) }

test "a tree hides what's behind it, and not what's in front or beside" {
  expect not is_clear(eye(58.0, 40.0), eye(58.0, 60.0))
  expect is_clear(eye(58.0, 40.0), eye(58.0, 51.5))
  expect not is_clear(eye(58.39, 40.0), eye(58.39, 60.0))
  expect is_clear(eye(58.41, 40.0), eye(58.41, 60.0))
}

test "each tree on the plan stands where it's listed, and is as thick" {
  tree = each(site_plan.trees)
  side = each(-1.0, 1.0)
  for (beyond, is_seen) in [(-0.01, false), (0.01, true)] {
    (east, north) = (tree.east, tree.north)
    aside = side * (tree.radius + beyond)
    expect is_clear(eye(east + aside, north - 3.0), eye(east + aside, north + 3.0)) == is_seen
    expect is_clear(eye(east - 3.0, north + aside), eye(east + 3.0, north + aside)) == is_seen
  }
}

test "each fence runs between its listed ends, and is as high" {
  (start, end, height) =
    each((vec2(40.0, 22.0), vec2(66.0, 22.0), 2.4), (vec2(20.0, 52.0), vec2(32.0, 66.0), 1.1))
  along = (end - start).scale(1.0 / (end - start).length())
  across = vec2(along.y, -along.x)
  nudge = along.scale(0.01)
  crossings = [
    (start - nudge, height - 0.01, true),
    (start + nudge, height - 0.01, false),
    (end - nudge, height - 0.01, false),
    (end + nudge, height - 0.01, true),
    (end - nudge, height + 0.01, true),
  ]

  for (spot, up, is_seen) in crossings {
    expect is_clear(above(spot - across, up), above(spot + across, up)) == is_seen
  }
}

test "a tall fence hides what's behind it, even end on" {
  expect not is_clear(eye(50.0, 40.0), eye(50.0, 10.0))
  expect not is_clear(eye(30.0, 22.0), eye(70.0, 22.0))
  expect is_clear(eye(30.0, 22.1), eye(70.0, 22.1))
  expect is_clear(eye(66.1, 40.0), eye(66.1, 10.0))
}

test "a low fence can be seen over, but not walked through" {
  expect is_clear(eye(30.0, 55.0), eye(20.0, 62.0))
  expect not is_clear(eye(30.0, 55.0), above(vec2(25.0, 59.0), 0.5))
  expect not has_room_between(vec2(30.0, 55.0), vec2(20.0, 62.0))
}

test "there's no room off the lot or against an obstacle" {
  expect has_room_at(vec2(0.0, 0.0)) and has_room_at(vec2(100.0, 80.0))
  expect not has_room_at(vec2(each(-0.1, 100.1, F64.nan(), F64.infinity()), 40.0))
  expect not has_room_at(vec2(50.0, each(-0.1, 80.1)))
  expect not has_room_at(vec2(each(58.6, 58.64), 52.0)) and has_room_at(vec2(58.66, 52.0))
  expect not has_room_at(vec2(50.0, each(22.2, 22.29))) and has_room_at(vec2(50.0, 22.31))
  expect not has_room_at(vec2(each(39.76, 66.24), 22.0))
}

// A slow model: whether one point is in an obstacle that has grown by `slack` on every side.
fn is_in(obstacle: Obstacle, point: Point, slack: F64) -> Bool {
  match obstacle {
    :tree(center, radius) => (point.x - center.x).hypot(point.y - center.y) <= radius + slack
    :fence(start, end, height) => {
      turn = (end.y - start.y).atan2(end.x - start.x)
      (east, north) = (point.x - start.x, point.y - start.y)
      along = east * turn.cos() + north * turn.sin()
      across = north * turn.cos() - east * turn.sin()
      -slack <= along <= (end - start).length() + slack
        and across.abs() <= 0.05 + slack
        and point.z <= above(point.xy(), height + slack).z
    }
  }
}

fn point_near(edit rng: random.Rng, spot: Spot) -> Point {
  above(spot + vec2(rng.float() - 0.5, rng.float() - 0.5).scale(8.0), 3.0 * rng.float())
}

test "a line is clear just when a walk along it in small steps meets nothing" (seed: u32) {
  var rng = random.new(seed)
  for obstacle in obstacles {
    middle = match obstacle {
      :tree(center, _) => center
      :fence(start, end, _) => start.mix(end, rng.float())
    }

    // No step is longer than 4 cm, so any point of the line is within 2 cm of one of these.
    (from, to) = (point_near(edit rng, middle), point_near(edit rng, middle))
    steps = List.filled_by(301, step => from.mix(to, F64(step) / 300.0))
    if is_clear(from, to) {
      expect not steps.any(point => obstacles.any(other => is_in(other, point, 0.0)))
    } else {
      expect steps.any(point => obstacles.any(other => is_in(other, point, 0.02)))
    }
  }
}
