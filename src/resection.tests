import vectors { vec3 }
import ./world { Reflector, World }

const center: Point = vec3(50.0, 40.0, 103.0)

// What a perfect instrument at `from` measures, if its circle's zero is `heading` degrees from
// north.
fn sight_of(mark: Mark, target: Point, from: Point, heading: Int) -> Sight {
  reading = Reading.toward(target - from).plus(-heading * degree, 0)
  Sight { mark, reading, distance: (target - from).length() }
}

fn sights_of(marks: [Mark], from: Point = center, heading: Int = 0) -> List<Sight> {
  marks.map(mark => sight_of(mark, mark.published(), from, heading))
}

type East = Int where 0 <= it <= 100
type North = Int where 0 <= it <= 80

test "a fit finds the position and heading anywhere" (east: East, north: North, heading: u16) {
  from = vec3(F64(east), F64(north), 102.0)
  found = fit(sights_of([:a, :b, :c, :d], from, heading))
  expect (found.pose.position - from).length() < 0.0002
  expect angles.turn_between(
    angles.from_radians(found.pose.heading),
    angles.wrap(Int(heading) * degree),
  ).abs() <= 1
}

test "badly placed marks are refused" {
  expect fit([]) fails :too_few_marks
  expect fit(sights_of([:a, :c])) fails :too_few_marks
  expect fit(sights_of([:a, :e, :b])) fails :marks_in_line
  expect fit(sights_of([:d, :f, :c])) fails :marks_in_line
  expect fit(sights_of([:a, :a, :c])) fails :marks_in_line
  expect fit(sights_of([:a, :e, :b, :c])) succeeds

  // The same marks do from one place and not from another, wherever the circle's zero is.
  heading = each(0, 50, 180)
  expect fit(sights_of([:e, :b, :h], vec3(5.0, 5.0, 102.0), heading)) fails :narrow_view
  expect fit(sights_of([:e, :b, :h], center, heading)) succeeds
}

test "a mark that's 3 cm out in any direction is named" {
  shift = each(vec3(0.03, 0.0, 0.0), vec3(0.0, -0.03, 0.0), vec3(0.0, 0.0, 0.03))
  moved = sight_of(:c, Mark.c.published() + shift, center, 0)
  expect fit(sights_of([:a, :b, :d, :e]) + [moved]) fails :misfit(:c, _)
}

test "a sight may land 10 mm from its mark, and no further" {
  // The fit spreads a mark's error in height evenly, so a quarter of it goes to each sight.
  up = each(1.0, -1.0)
  others = sights_of([:a, :b, :d])
  near = sight_of(:c, Mark.c.published() + vec3(0.0, 0.0, up * 0.0131), center, 0)
  found = fit(others + [near])
  expect found.worst_mark == :c and found.worst_residual.is_near(0.0098, 0.0001)

  far = sight_of(:c, Mark.c.published() + vec3(0.0, 0.0, up * 0.0136), center, 0)
  expect fit(others + [far]) fails :misfit(:c, _)
}

test "the view may be 45 degrees wide, and no narrower" {
  // Only the angles matter here, so a view that's wide enough goes on to be a misfit.
  for (spread, is_narrow) in [(449_999, true), (450_000, false)] {
    start = Reading { horizontal: each(0, 340 * degree), vertical: 90 * degree }
    sights = [(Mark.a, 0), (Mark.c, 100), (Mark.d, spread)].map(((mark, turn)) => Sight {
      mark,
      reading: start.plus(turn, 0),
      distance: 50.0,
    })

    if is_narrow {
      expect fit(sights) fails :narrow_view
    } else {
      expect fit(sights) fails :misfit(_, _)
    }
  }
}

test "three marks are refused if any sight is of some other reflector on the lot" {
  world = World(1)
  targets = Mark.all.map(mark => mark.published())
    + [Reflector.post, :shed, :sign, :vest].map(reflector => world.position_of(reflector))
  a = each(Mark.all)
  for b in Mark.all.filter(mark => Int(mark) > Int(a)) {
    for c in Mark.all.filter(mark => Int(mark) > Int(b)) {
      right = sights_of([a, b, c])
      (as_a, as_b, as_c) = (taken_for(a, targets), taken_for(b, targets), taken_for(c, targets))
      for first in as_a {
        for second in as_b {
          for third in as_c {
            sights: List<Sight> = [first, second, third]
            if sights != right { expect fit(sights) fails _ }
          }
        }
      }
    }
  }
}

fn taken_for(mark: Mark, targets: [Point]) -> List<Sight> {
  targets.map(target => sight_of(mark, target, center, 0))
}
