import vectors { vec3 }
import ./resection { Fit, Pose }
import ./stakeout { Peg }

const pose: Pose = Pose { position: vec3(50.0, 40.0, 103.0), heading: -0.5 }
const reading: Reading = Reading { horizontal: 3_599_999, vertical: 2_700_050 }

fn line_of(take answer: Answer, setup: Setup = :unset) -> Text { Reply { answer, setup }.line() }

test "a measurement is worded in full, with coordinates only if it has them" {
  shot = Measurement { reading, distance: 12.3456, faces: :current, point: none, warnings: [] }
  expect line_of(:measured(shot, none), :invalid)
    == "OK hz=359.9999 v=270.0050 sd=12.346 face=two warn=none setup=invalid"

  located = Measurement { ..shot, point: vec3(-1.0004, 2.0006, 103.5) }
  expect line_of(:measured(located, none), :valid(pose))
    == "OK hz=359.9999 v=270.0050 sd=12.346 face=two point=-1.000,2.001,103.500"
      + " warn=none setup=valid"
}

test "directions follow the coordinates, and are never worded without them" {
  directions = Directions { stake: "P1", away: 2.9712, right: -0.0004, fill: -0.21, pole: 1.5 }
  shot = Measurement { reading, distance: 9.0, faces: :both, point: none, warnings: [] }
  expect line_of(:measured(shot, directions)).ends_with(" face=both warn=none setup=unset")

  located = Measurement { ..shot, point: vec3(1.0, 2.0, 3.0) }
  expect line_of(:measured(located, directions), :valid(pose)).ends_with(
    " point=1.000,2.000,3.000 stake=P1 away=2.971 right=0.000 fill=-0.210 pole=1.500"
      + " warn=none setup=valid"
  )
}

test "warnings have commas between them, and none hides another" {
  aim = Aim { reading, lock: :coasting, warnings: [:crowded, :relocked, :out_of_level] }
  expect line_of(:aim(aim))
    == "OK hz=359.9999 v=270.0050 target=coasting warn=crowded,relocked,out_of_level setup=unset"
}

test "a fit is worded in full, and so is each reason to refuse one" {
  fit = Fit { pose, worst_mark: :c, worst_residual: 0.0014 }
  expect line_of(:fitted(SetupChange { fit, moved: none }, [:b, :c, :a])).starts_with(
    "OK station=50.000,40.000,103.000 heading=331.3521 marks=B,C,A worst=C residual=0.001 "
  )
  expect line_of(:bad_fit(:narrow_view)) == "ERR narrow_view setup=unset"
  expect line_of(:bad_fit(:misfit(:h, 0.0621))) == "ERR misfit worst=H residual=0.062 setup=unset"
}

test "a peg's record has its fill, and every warning of its shot" {
  peg = Peg { foot: vec3(62.004, 46.999, 102.25), pole: 0.0, warnings: [:crowded, :relocked] }
  expect line_of(:record("P1", DesignPoint { position: vec3(62.0, 47.0, 102.0), peg }), :invalid)
    == "OK stake=P1 design=62.000,47.000,102.000 peg=62.004,46.999,102.250 fill=-0.250"
      + " pole=0.000 warn=crowded,relocked setup=invalid"
}
