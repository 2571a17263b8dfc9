fn at(horizontal: Int, vertical: Int) -> Reading {
  Reading { horizontal: horizontal * degree, vertical: vertical * degree }
}

test "bearings run clockwise, and vertical angles run down from the zenith" {
  expect Reading.toward(vec3(0.0, 5.0, 0.0)) == at(0, 90)
  expect Reading.toward(vec3(5.0, 0.0, 5.0)) == at(90, 45)
  expect Reading.toward(vec3(-5.0, 0.0, -5.0)) == at(270, 135)
  expect at(270, 135).flipped() == at(90, 225)
}

test "a reading in either face leads back to its offset" (x: i8, y: i8, z: i8) {
  offset = vec3(F64(x), F64(y), F64(z))
  reading = Reading.toward(offset)
  expect (reading.offset(offset.length()) - offset).length() < 0.0003
  expect (reading.flipped().offset(offset.length()) - offset).length() < 0.0003
}

test "the mean of two faces takes the short way across zero" {
  expect mean_of_faces(at(359, 88), at(181, 270)) == at(0, 89)
  expect mean_of_faces(at(3, 90), at(179, 270)) == at(1, 90)
}
