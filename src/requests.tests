test "angles are in degrees, up to a full turn" {
  expect parse("TURN 360 90.00004") == :turn(Reading { horizontal: 0, vertical: 90 * degree })
  expect parse("search -12.5") == :search(-125_000)

  bad = each("-1", "360.0001", "nan", "inf", "1e300", "north")
  expect parse("TURN {bad} 90") fails :bad_argument
  expect parse("TURN 90 {bad}") fails :bad_argument
}

test "a command needs the right number of arguments" {
  expect parse(each("TURN 1", "TURN 1 2 3", "FLIP 1", "SEARCH 1 2", "PEG P1")) fails :bad_argument
}

test "a mistyped word is refused, and not taken for another" {
  expect parse(each("MEASURE BOHT", "MEASURE BOTH 2", "TRACK", "TRACK OF")) fails :bad_argument
  expect parse(each("SIGHT", "SIGHT A B", "FORGET Z", "FORGET A B", "FIT A")) fails :bad_argument
}

test "a search goes a full turn by default" { expect parse("SEARCH") == parse("SEARCH 360") }

test "an intervention's numbers are checked" {
  expect parse("SIM BUMP 3600") == :sim(:bump(3600))
  expect parse(each("SIM", "SIM BUMP -1", "SIM BUMP 3601", "SIM PLACE nan 1")) fails :bad_argument
}

test "a route is one or more pairs of numbers" {
  expect parse("SIM WALK 1 2 3.5 4") == :sim(:walk([vec2(1.0, 2.0), vec2(3.5, 4.0)]))
  expect parse(each("SIM WALK", "SIM WALK 1", "SIM WALK 1 2 3", "SIM WALK 1 x")) fails :bad_argument
}

test "a point's name is 1 to 16 letters, digits or hyphens, and is kept in capitals" {
  expect parse("DROP at-b") == :drop("AT-B")
  expect parse("pegs 0123456789-azAZ-") == :peg_of("0123456789-AZAZ-")

  bad = each("0123456789abcdefg", "a,b", "a_b", "a=b", "é", "a b")
  expect parse(
    each("POINT {bad} 1 1 1", "REVISE {bad} 1 1 1", "DROP {bad}", "STAKE {bad}", "PEGS {bad}")
  ) fails :bad_argument
}

test "a point has three numbers, from -10000 to 10000" {
  expect parse("POINT p -10000 10000 0.5") == :point("P", vec3(-10_000.0, 10_000.0, 0.5))
  expect parse("REVISE p -10000 10000 0.5") == :revise("P", vec3(-10_000.0, 10_000.0, 0.5))

  verb = each("POINT", "REVISE")
  expect parse(each("{verb}", "{verb} P 1 1", "{verb} P 1 1 1 1", "DROP")) fails :bad_argument

  bad = each("10000.001", "-10000.001", "nan", "inf", "1e999", "x")
  expect parse("{verb} P {each("{bad} 1 1", "1 {bad} 1", "1 1 {bad}")}") fails :bad_argument
}

test "a pole is from 0 to 5 m long" {
  expect parse("POLE 0") == :pole(0.0) and parse("pole 5") == :pole(5.0)
  expect parse("POLE") == :present_pole
  expect parse("POLE {each("-0.001", "5.001", "nan", "1 2")}") fails :bad_argument
}

test "a step is two numbers" {
  expect parse("SIM STEP 2.5 -1") == :sim(:step(2.5, -1.0))
  expect parse("SIM STEP {each("", "1", "1 2 3", "nan 1", "1 inf", "1e999 1")}") fails :bad_argument
}
