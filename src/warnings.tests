import vectors { vec3 }

test "directions are warned of within 20 cm of a mark in space, and no further" {
  direction = each(vec3(1.0, 0.0, 0.0), vec3(0.0, 0.0, -1.0), vec3(-0.48, 0.64, 0.6))
  mark = each(Mark.all)
  expect is_on_mark(mark.published() + direction.scale(0.1999))
  expect not is_on_mark(mark.published() + direction.scale(0.2001))
}
