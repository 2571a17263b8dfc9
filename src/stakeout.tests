import vectors { vec3 }

const somewhere: Point = vec3(62.0, 47.0, 102.0)

test "points keep the order that they were added in, whichever is dropped" {
  var stakeout = Stakeout()
  for name in ["Z", "A", "M", "B"] { stakeout.add(name, somewhere) }
  stakeout.drop("Z")
  expect stakeout.drop("Z") fails :no_such_point
  stakeout.add("Z", somewhere)
  expect stakeout.points.keys() == ["A", "M", "B", "Z"]
}

test "a full drawing refuses a name that's taken first, and has room again after a drop" {
  var stakeout = Stakeout()
  for number in 1..=500 { stakeout.add("P{number}", somewhere) }
  expect stakeout.add("P501", somewhere) fails :too_many_points
  expect stakeout.add("P7", vec3(1.0, 1.0, 1.0)) fails :name_taken
  expect stakeout.point("P7").position == somewhere

  stakeout.drop("P7")
  expect stakeout.add("P501", somewhere) succeeds
}
