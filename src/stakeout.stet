// The points of a drawing, and the work of staking them out. None of it depends on where the
// instrument stands, so it outlasts every setup.
import vectors { Vec3, vec3 }
import ./angles { Reading }
import ./marks { Point }
import ./station { Faces, Measurement, Station }
import ./warnings { Warning }
import ./world { min_range }

const max_points = 500
const peg_tolerance = 0.010
const name_letters = ascii_set_where(c => c is 'A'..='Z' | '0'..='9' | '-')

// Why a point wasn't kept, found, chosen or pegged.
pub type StakeoutRefusal =
  | name_taken
  | too_many_points
  | no_such_point
  | no_setup
  | too_close
  | no_stake
  | off_point

pub type Name = Text where 1 <= it.size <= 16 and it.bytes.all(c => name_letters.has(c))

// How far below the reflector the pole's foot is, in meters.
pub type PoleLength = F64 where 0.0 <= it <= 5.0

// Where the pole's foot was measured to be, with the pole's length and the warnings of that shot.
pub data Peg { foot: Point, pole: PoleLength, warnings: List<Warning> }

// `position` is at finished ground level.
pub data DesignPoint { position: Point, peg: Peg? = none }

// How far the ground has to be raised, from a pole's foot up to the design. A cut is negative.
pub fn DesignPoint.fill_over(self, foot: Point) -> F64 { @position.z - foot.z }

// Whether a peg may stand at `foot`. Height isn't judged.
fn DesignPoint.allows_peg_at(self, foot: Point) -> Bool {
  (@position - foot).xy().length() <= peg_tolerance
}

// How to move the pole's foot onto the design point `stake`, as seen from the instrument.
pub data Directions { stake: Name, away: F64, right: F64, fill: F64, pole: PoleLength }

// A shot has directions if it has coordinates, and a design point is current.
pub data DirectedShot { shot: Measurement, directions: Directions? }

pub type Stakeout {
  // In the order that they were added. They're frozen, or every request and tick would copy them.
  pub readonly points: Frozen<Map<Name, DesignPoint>> = Frozen.of(Map()),
  pub readonly current: Name? = none,
  pub readonly pole: PoleLength = 2.0,
}
  // Every peg lies within 10 mm of its design point on the plan.
  claim every _, point in @points.value {
    if point.peg is some(peg) { point.allows_peg_at_spec(peg.foot) }
  }
  claim @points.value.size <= 500
  claim if @current is some(name) { @points.value.has(name) }

pub fn Stakeout.new() -> Stakeout { Stakeout {} }

// ## The drawing

pub fn Stakeout.add(edit self, name: Name, position: Point) {
  claim (fails :name_taken) == (old @points).value.has(name)
  claim succeeds == (not (old @points).value.has(name) and (old @points).value.size < 500)

  if @points.value.has(name) { fail StakeoutRefusal.name_taken }
  if @points.value.size >= max_points { fail StakeoutRefusal.too_many_points }
  @points.edit_value(points => points[name] = DesignPoint { position })
}

// Gives a point new coordinates. It keeps its peg, unless that would no longer be on the point.
// Returns the peg that it erased, if any.
pub fn Stakeout.revise(edit self, name: Name, position: Point) -> Peg? {
  var revised = DesignPoint { ..@point(name), position }
  is_off = revised.peg is some(peg) and not revised.allows_peg_at(peg.foot)
  erased = if is_off { revised.peg.take() } else { none }
  @points.edit_value(points => points[name] = revised)
  erased
}

pub fn Stakeout.drop(edit self, name: Name) {
  if not @points.value.has(name) { fail StakeoutRefusal.no_such_point }
  @points.edit_value(points => points.retain((other, _) => other != name))
  if @current == name { @current = none }
}

pub fn Stakeout.point(self, name: Name) -> DesignPoint {
  @points.value.get(name) else fail StakeoutRefusal.no_such_point
}

pub fn Stakeout.names(self, is_pegged: Bool) -> List<Name> {
  @points.value.filter((_, point) => (point.peg is not none) == is_pegged).keys()
}

// ## Staking

pub fn Stakeout.set_pole(edit self, length: PoleLength) { @pole = length }

// Makes a point current. A telescope that has no target turns to where the reflector should go.
pub fn Stakeout.choose(edit self, name: Name, edit station: Station) {
  claim if not @points.value.has(name) {
    fails :no_such_point
  } else if station.setup is :valid(pose) {
    range = (@points.value[name].position - pose.position).xy().length()
    if range < 1.5 { fails :too_close } else { succeeds and @current == name }
  } else {
    fails :no_setup
  }

  design = @point(name).position
  :valid(pose) = station.setup else fail StakeoutRefusal.no_setup
  if (design - pose.position).xy().length() < min_range { fail StakeoutRefusal.too_close }

  @current = name
  if station.telescope.lock is none {
    aim = Reading.toward(pose.offset_of(Vec3.of(design.xy(), design.z + @pole)))
    station.turn_to(if station.telescope.pointing.face() is :one { aim } else { aim.flipped() })
  }
}

pub fn Stakeout.choose_none(edit self) { @current = none }

// Measures as the station does, and adds the directions to the current point.
pub fn Stakeout.measure(self, faces: Faces, edit station: Station) -> DirectedShot {
  claim if succeeds and station.setup is :valid(pose) and @current is not none {
    @directs(result.shot, result.directions, pose.position)
  }

  claim if succeeds {
    result.shot.warnings.has(:on_mark)
      == (result.directions is not none
        and result.shot.point is some(point)
        and warnings.is_on_mark_spec(point))
  }

  var shot = station.measure(faces), directions: Directions? = none
  if @current is some(name) and shot.point is some(reflector) and station.setup is :valid(pose) {
    directions = @directions_to(name, reflector, pose.position)
    warnings.add_for_directions(edit shot.warnings, reflector)
  }

  DirectedShot { shot, directions }
}

// Measures in both faces, and records the pole's foot as the current point's peg.
pub fn Stakeout.peg(edit self, edit station: Station) -> DirectedShot {
  claim (fails :no_stake) == (@current is none)
  claim (fails :no_setup) == (@current is not none and station.setup is not :valid(_))
  claim if succeeds and station.setup is :valid(pose) {
    @directs(result.shot, result.directions, pose.position)
  }

  // A good shot is only refused if it misses the point.
  claim if @current is some(name) and station.setup is :valid(_) and station.is_ready_for(:both) {
    last Station.measure returned taken
      and taken.point is some(reflector)
      and if @points.value[name].allows_peg_at_spec(reflector) {
        succeeds
      } else {
        fails :off_point
      }
  }

  name = @current else fail StakeoutRefusal.no_stake
  if station.setup is not :valid(_) { fail StakeoutRefusal.no_setup }
  directed = @measure(:both, edit station)
  foot = @foot_below(directed.shot.point else panic("a valid setup gives coordinates"))

  point = @points.value[name]
  if not point.allows_peg_at(foot) { fail StakeoutRefusal.off_point }
  peg = Peg { foot, pole: @pole, warnings: directed.shot.warnings }
  pegged = DesignPoint { ..point, peg }
  @points.edit_value(points => points[name] = pegged)
  directed
}

fn Stakeout.directions_to(self, name: Name, reflector: Point, instrument: Point) -> Directions {
  point = @points.value[name]
  foot = @foot_below(reflector)
  move = (point.position - foot).xy()

  // Nothing within `min_range` is measured, so this line has a length.
  line = (reflector - instrument).xy()
  outward = line.scale(1.0 / line.length())
  Directions {
    stake: name,
    away: move.dot(outward),
    right: move.cross(outward),
    fill: point.fill_over(foot),
    pole: @pole,
  }
}

fn Stakeout.foot_below(self, reflector: Point) -> Point {
  Vec3.of(reflector.xy(), reflector.z - @pole)
}

// ## What claims check the code against

pub spec fn DesignPoint.allows_peg_at_spec(self, foot: Point) -> Bool {
  (@position - foot).xy().length() <= 0.010
}

// The point's peg is the foot of the pole below a both-face shot, and has that shot's warnings.
pub spec fn Stakeout.records(self, name: Name, shot: Measurement) -> Bool {
  peg = @points.value.get(name)?.peg else return false
  reflector = shot.point else return false
  shot.faces is :both
    and identical(peg.foot, vec3(reflector.x, reflector.y, reflector.z - @pole))
    and identical(peg.pole, @pole)
    and peg.warnings == shot.warnings
}

// A shot's directions are to the current point, and are worked out from its own coordinates.
pub spec fn Stakeout.directs(
  self,
  shot: Measurement,
  given: Directions?,
  instrument: Point,
) -> Bool {
  directions = given else return false
  reflector = shot.point else return false
  design = @points.value.get(directions.stake)?.position else return false
  (move, line) = (design.xy() - reflector.xy(), reflector.xy() - instrument.xy())
  outward = line.scale(1.0 / line.length())
  @current == directions.stake
    and identical(directions.away, move.dot(outward))
    and identical(directions.right, move.cross(outward))
    and identical(directions.fill, design.z - (reflector.z - @pole))
    and identical(directions.pole, @pole)
}
