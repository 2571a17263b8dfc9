// The known marks, with the coordinates that were published for the reflectors on them.
import vectors { Vec3, vec3 }

// A position or an offset in meters. On the lot, x is east, y is north and z is height.
pub type Point = Vec3<F64>

// A, E and B are in a line, and F is close to D, so that callers can try fits that are refused.
pub table Mark | east_mm: Int | north_mm: Int | height_mm: Int {
  a            | 10_000       | 70_000        | 102_400
  b            | 90_000       | 72_000        | 104_020
  c            | 85_000       | 10_000        | 103_300
  d            | 12_000       | 8_000         | 101_820
  e            | 50_000       | 71_000        | 103_210
  f            | 15_000       | 14_000        | 101_940
  g            | 60_000       | 5_000         | 102_750
  h            | 92_000       | 40_000        | 103_740
}

pub fn Mark.published(self) -> Point {
  vec3(F64(@east_mm), F64(@north_mm), F64(@height_mm)).map(mm => mm / 1000.0)
}

pub fn Mark.label(self) -> Text { @name.upper_ascii() }
