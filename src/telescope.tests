// A level direction, in tenths of a degree.
fn bearing(tenths: Int) -> Reading {
  Reading { horizontal: angles.wrap(tenths * 1000), vertical: 90 * degree }
}

fn echo_from(source: Reflector, direction: Reading) -> Echo {
  Echo { source, face_one: direction, face_two: direction.flipped(), distance: 20.0 }
}

fn echo_at(source: Reflector, tenths: Int) -> Echo { echo_from(source, bearing(tenths)) }

test "a lock takes the reflector nearest the center, and notes a second one" {
  var telescope = Telescope()
  telescope.lock_nearest([echo_at(:post, 10), echo_at(:sign, -9)])
  expect telescope.pointing == bearing(-9)
  expect telescope.lock is some(lock) and lock.target == :sign and lock.is_crowded

  telescope.lock_nearest([echo_at(:post, 12), echo_at(:sign, -9)])
  expect telescope.lock is some(lock) and lock.target == :sign and not lock.is_crowded

  telescope.lock_nearest([echo_at(:post, 2)])
  expect telescope.lock is none
}

test "a search stops at the first reflector either way, or else at the end of its sweep" {
  echoes = [echo_at(:post, 300), echo_at(:shed, 100), echo_at(:sign, -200)]
  var telescope = Telescope()
  telescope.search(10 * degree, echoes)
  expect telescope.lock?.target == :shed

  telescope.search(-full_turn, echoes)
  expect telescope.lock?.target == :sign

  telescope.search(15 * degree, echoes)
  expect telescope.lock is none and telescope.pointing == bearing(-50)
}

test "repeated searches visit each reflector once a turn, even those on one bearing" {
  sources = [Reflector.post, :shed, :sign]
  echoes = sources.map(source => echo_at(source, each(0, 1, -1)))
  sweep = each(full_turn, -full_turn)
  var telescope = Telescope(), visited = List<Reflector>()
  if each(true, false) { telescope.flip(echoes) }
  for _ in 0..6 {
    telescope.search(sweep, echoes)
    visited.push(telescope.lock?.target else panic("a full turn finds something"))
  }

  expect sources.all(source => visited[..3].has(source))
  expect visited[..3] == visited[3..]
}

test "a flip keeps the lock, and a turn lets go" {
  echoes = [echo_at(:post, 5)]
  var telescope = Telescope()
  telescope.lock_nearest(echoes)
  telescope.flip(echoes)
  expect telescope.lock?.target == :post and telescope.pointing == bearing(5).flipped()

  telescope.turn_to(bearing(5))
  expect telescope.lock is none
}

test "the view reaches 1 degree, and crowding 2, on each circle and in each face" {
  (sideways, downward) = each((1, 0), (-1, 0), (0, 1), (0, -1))
  var telescope = Telescope()
  if each(true, false) { telescope.flip([]) }
  center = copy telescope.pointing
  for beyond in [0, 1] {
    edge = 10_000 + beyond
    telescope.turn_to(center)
    telescope.lock_nearest([echo_from(:post, bearing(0).plus(sideways * edge, downward * edge))])
    expect (telescope.lock is none) == (beyond == 1)

    apart = 20_000 + beyond
    other = echo_from(:sign, bearing(0).plus(sideways * apart, downward * apart))
    telescope.turn_to(center)
    telescope.lock_nearest([echo_at(:post, 0), other])
    expect telescope.lock?.is_crowded == (beyond == 0)

    // Height makes no difference to a search.
    telescope.turn_to(center)
    telescope.search(full_turn, [echo_at(:post, 0), other])
    expect telescope.lock?.is_crowded == (beyond == 0 or sideways == 0)
  }
}

test "it coasts for 30 ticks, and takes what it then meets in the face that it's in" {
  var telescope = Telescope()
  telescope.lock_nearest([echo_at(:assistant, 0)])
  if each(true, false) { telescope.flip([]) }
  face = telescope.pointing.face()
  telescope.follow([echo_at(:assistant, 5)])
  for _ in 0..30 { telescope.follow([]) }
  expect telescope.lock?.is_coasting() == true
  expect telescope.pointing == echo_at(:assistant, 155).reading(face)

  if each(true, false) {
    telescope.follow([])
    expect telescope.lock is none
  } else {
    vest = echo_at(:vest, 165)
    telescope.follow([vest])
    expect telescope.lock is some(lock) and lock.target == :vest and lock.was_relocked
    expect telescope.pointing == vest.reading(face)
  }
}

test "a flip centers on the target, which the other face sees a little to one side" {
  echo = Echo { ..echo_at(:post, 0), face_two: bearing(0).flipped().plus(-200, 200) }
  var telescope = Telescope()
  telescope.lock_nearest([echo])
  telescope.flip([echo])
  expect telescope.pointing == echo.face_two
}
