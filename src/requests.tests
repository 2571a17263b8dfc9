test "angles are in degrees, up to a full turn" {
  expect parse("TURN 360 90.00004") == :turn(Reading { horizontal: 0, vertical: 90 * degree })
  expect parse("search -12.5") == :search(-125_000)

  bad = each("-1", "360.0001", "nan", "inf", "1e300", "north")
  expect parse("TURN {bad} 90") fails :bad_argument
  expect parse("TURN 90 {bad}") fails :bad_argument
}

test "a command needs the right number of arguments" {
  expect parse(each("TURN 1", "TURN 1 2 3", "FLIP 1", "SEARCH 1 2")) fails :bad_argument
}

test "a mistyped word is refused, and not taken for another" {
  expect parse(each("MEASURE BOHT", "MEASURE BOTH 2", "TRACK", "TRACK OF")) fails :bad_argument
  expect parse(each("SIGHT", "SIGHT A B", "FORGET Z", "FORGET A B", "FIT A")) fails :bad_argument
}

test "a search goes a full turn by default" { expect parse("SEARCH") == parse("SEARCH 360") }

test "an intervention's numbers are checked" {
  expect parse("SIM BUMP 3600") == :sim(:bump(3600))
  expect parse(each("SIM", "SIM BUMP -1", "SIM BUMP 3601", "SIM PLACE nan 1")) fails :bad_argument
}

test "a route is one or more pairs of numbers" {
  expect parse("SIM WALK 1 2 3.5 4") == :sim(:walk([vec2(1.0, 2.0), vec2(3.5, 4.0)]))
  expect parse(each("SIM WALK", "SIM WALK 1", "SIM WALK 1 2 3", "SIM WALK 1 x")) fails :bad_argument
}
