// The points of a drawing, and the work of staking them out. None of it depends on where the
// instrument stands, so it outlasts every setup.
import vectors { Vec3 }
import ./angles { Reading }
import ./marks { Point }
import ./station { Refusal, Station }
import ./world { min_range }

const max_points = 500
const name_letters = ascii_set_where(c => c is 'A'..='Z' | '0'..='9' | '-')

pub type Name = Text where 1 <= it.size <= 16 and it.bytes.all(c => name_letters.has(c))

// How far below the reflector the pole's foot is, in meters.
pub type PoleLength = F64 where 0.0 <= it <= 5.0

// `position` is at finished ground level.
pub data DesignPoint { position: Point }

pub type Stakeout {
  pub readonly points: Map<Name, DesignPoint> = Map(),  // in the order that they were added
  pub readonly current: Name? = none,
  pub readonly pole: PoleLength = 2.0,
}

pub fn Stakeout.new() -> Stakeout { Stakeout {} }

// ## The drawing

pub fn Stakeout.add(edit self, name: Name, position: Point) {
  if @points.has(name) { fail Refusal.name_taken }
  if @points.size >= max_points { fail Refusal.too_many_points }
  @points[name] = DesignPoint { position }
}

pub fn Stakeout.drop(edit self, name: Name) {
  if not @points.has(name) { fail Refusal.no_such_point }
  @points.retain((other, _) => other != name)
  if @current == name { @current = none }
}

pub fn Stakeout.point(self, name: Name) -> DesignPoint {
  @points.get(name) else fail Refusal.no_such_point
}

// ## Staking

pub fn Stakeout.set_pole(edit self, length: PoleLength) { @pole = length }

// Makes a point current. A telescope that has no target turns to where the reflector should go.
pub fn Stakeout.choose(edit self, name: Name, edit station: Station) {
  design = @point(name).position
  :valid(pose) = station.setup else fail Refusal.no_setup
  if (design - pose.position).xy().length() < min_range { fail Refusal.too_close }

  @current = name
  if station.telescope.lock is none {
    aim = Reading.toward(pose.offset_of(Vec3.of(design.xy(), design.z + @pole)))
    station.turn_to(if station.telescope.pointing.face() is :one { aim } else { aim.flipped() })
  }
}

pub fn Stakeout.choose_none(edit self) { @current = none }
