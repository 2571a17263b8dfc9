// Reads a caller's line as a request.
import vectors { vec2, vec3 }
import ./angles { Angle, Reading, degree, full_turn }
import ./lot { Spot }
import ./marks { Mark, Point }
import ./stakeout { Name, PoleLength }
import ./station { Faces }
import ./telescope { Sweep }
import ./world { Tilt }

const usual_bump: Tilt = 600
const max_coordinate = 10_000.0

pub type Request =
  | marks
  | angles
  | turn(Reading)
  | flip
  | lock
  | search(Sweep)
  | measure(Faces)
  | track(is_on: Bool)
  | tilt
  | level
  | sight(Mark)
  | forget(Mark)
  | forget_all
  | fit
  | point(Name, Point)
  | revise(Name, Point)
  | drop(Name)
  | pole(PoleLength)
  | present_pole
  | stake(Name)
  | stake_none
  | peg
  | pegs
  | peg_of(Name)
  | release
  | sim(Intervention)

// What a trainer can do to the simulation, which no real instrument could be asked.
pub type Intervention =
  | bump(Tilt)
  | place(Spot)
  | walk(List<Spot>)
  | step(away: F64, right: F64)
  | truth

pub type BadLine = unknown_command | bad_argument

// The words may be in either case.
pub fn parse(line: Str) -> Request fails BadLine {
  lowered = line.lower_ascii()
  words = lowered.words().list()
  verb = words.first() else fail BadLine.unknown_command
  arguments = words[1..]
  request = match verb {
    "marks" => alone(:marks, arguments)
    "angles" => alone(:angles, arguments)
    "turn" => parse_turn(arguments)
    "flip" => alone(:flip, arguments)
    "lock" => alone(:lock, arguments)
    "search" => parse_search(arguments)
    "measure" => parse_measure(arguments)
    "track" => parse_track(arguments)
    "tilt" => alone(:tilt, arguments)
    "level" => alone(:level, arguments)
    "sight" => parse_mark(arguments).map(mark => Request.sight(mark))
    "forget" if arguments.is_empty() => :forget_all
    "forget" => parse_mark(arguments).map(mark => Request.forget(mark))
    "fit" => alone(:fit, arguments)
    "point" => parse_point(arguments).map(((name, position)) => Request.point(name, position))
    "revise" => parse_point(arguments).map(((name, position)) => Request.revise(name, position))
    "drop" => parse_name(arguments).map(name => Request.drop(name))
    "pole" if arguments.is_empty() => :present_pole
    "pole" => parse_pole(arguments)
    "stake" if arguments.is_empty() => :stake_none
    "stake" => parse_name(arguments).map(name => Request.stake(name))
    "peg" => alone(:peg, arguments)
    "pegs" if arguments.is_empty() => :pegs
    "pegs" => parse_name(arguments).map(name => Request.peg_of(name))
    "release" => alone(:release, arguments)
    "sim" => parse_intervention(arguments).map(intervention => Request.sim(intervention))
    else => fail BadLine.unknown_command
  }

  request else fail BadLine.bad_argument
}

fn alone(take request: Request, arguments: [Str]) -> Request? {
  if arguments.is_empty() { request } else { none }
}

fn parse_turn(arguments: [Str]) -> Request? {
  [horizontal, vertical] = arguments else return none
  :turn(Reading { horizontal: try parse_angle(horizontal), vertical: try parse_angle(vertical) })
}

fn parse_search(arguments: [Str]) -> Request? {
  match arguments {
    [] => :search(full_turn)
    [sweep] => :search(try parse_degrees(sweep))
    else => none
  }
}

fn parse_measure(arguments: [Str]) -> Request? {
  match arguments {
    [] => :measure(:current)
    ["both"] => :measure(:both)
    else => none
  }
}

fn parse_track(arguments: [Str]) -> Request? {
  match arguments {
    ["on"] => :track(true)
    ["off"] => :track(false)
    else => none
  }
}

fn parse_mark(arguments: [Str]) -> Mark? {
  [name] = arguments else return none
  Mark.from_name(name)
}

fn parse_name(arguments: [Str]) -> Name? {
  [name] = arguments else return none
  Name.of(name.upper_ascii())
}

fn parse_point(arguments: [Str]) -> (Name, Point)? {
  [name, east, north, height] = arguments else return none
  position = vec3(try east.to_float(), try north.to_float(), try height.to_float())
  if position.max_abs_component() > max_coordinate { return none }
  (try parse_name([name]), position)
}

fn parse_pole(arguments: [Str]) -> Request? {
  [length] = arguments else return none
  :pole(try PoleLength.of(try length.to_float()))
}

fn parse_intervention(arguments: [Str]) -> Intervention? {
  match arguments {
    ["bump"] => :bump(usual_bump)
    ["bump", tilt] => :bump(try Tilt.of(try tilt.to_int()))
    ["place", east, north] => :place(try parse_spot(east, north))
    ["walk", _, ..] => :walk(try parse_route(arguments[1..]))
    ["step", away, right] => :step(try away.to_float(), try right.to_float())
    ["halt"] => :walk([])
    ["truth"] => :truth
    else => none
  }
}

fn parse_route(words: [Str]) -> List<Spot>? {
  var route = List<Spot>()
  for pair in words.chunks(2) {
    [east, north] = pair else return none
    route.push(try parse_spot(east, north))
  }

  route
}

fn parse_spot(east: Str, north: Str) -> Spot? {
  spot = vec2(try east.to_float(), try north.to_float())
  if spot.is_finite() { spot } else { none }
}

fn parse_angle(word: Str) -> Angle? {
  steps = try parse_degrees(word)
  if steps < 0 { none } else { angles.wrap(steps) }
}

fn parse_degrees(word: Str) -> Sweep? {
  ((try word.to_float()) * F64(degree)).round().to_int(-full_turn, full_turn)
}
