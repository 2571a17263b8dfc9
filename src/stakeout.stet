// The points of a drawing, and the work of staking them out. None of it depends on where the
// instrument stands, so it outlasts every setup.
import ./marks { Point }
import ./station { Refusal }

const max_points = 500
const name_letters = ascii_set_where(c => c is 'A'..='Z' | '0'..='9' | '-')

pub type Name = Text where 1 <= it.size <= 16 and it.bytes.all(c => name_letters.has(c))

// `position` is at finished ground level.
pub data DesignPoint { position: Point }

pub type Stakeout {
  pub readonly points: Map<Name, DesignPoint> = Map(),  // in the order that they were added
}

pub fn Stakeout.new() -> Stakeout { Stakeout {} }

// ## The drawing

pub fn Stakeout.add(edit self, name: Name, position: Point) {
  if @points.has(name) { fail Refusal.name_taken }
  if @points.size >= max_points { fail Refusal.too_many_points }
  @points[name] = DesignPoint { position }
}

pub fn Stakeout.drop(edit self, name: Name) {
  if not @points.has(name) { fail Refusal.no_such_point }
  @points.retain((other, _) => other != name)
}

pub fn Stakeout.point(self, name: Name) -> DesignPoint {
  @points.get(name) else fail Refusal.no_such_point
}
