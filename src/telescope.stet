// The motorized telescope: where it points, and how it finds a reflector and follows it.
import ./angles { Reading, degree, full_turn }
import ./world { Echo, Reflector }

const view_radius = degree  // The camera sees this far from its center, on each circle.
const max_coast_ticks = 30

// How far to sweep, which is clockwise if it's positive.
pub type Sweep = Int where -full_turn <= it <= full_turn

pub data Lock {
  target: Reflector,
  is_crowded: Bool,  // Another reflector was so close that it might have been the one meant.
  was_relocked: Bool = false,  // Sight was lost, so this may not be the reflector that it began on.
  speed: Int = 0,  // How far the target went round the horizontal circle in its last tick.
  hidden_ticks: Int = 0,
}

// While its target is hidden, the telescope goes on turning, to meet it on the other side.
pub fn Lock.is_coasting(self) -> Bool { @hidden_ticks > 0 }

pub type Telescope {
  pub readonly pointing: Reading = Reading { horizontal: 0, vertical: 90 * degree },
  pub readonly lock: Lock? = none,
}

pub fn Telescope.new() -> Telescope { Telescope {} }

pub fn Telescope.turn_to(edit self, pointing: Reading) {
  @pointing = pointing
  @lock = none
}

// Changes face, and stays on the same reflector.
pub fn Telescope.flip(edit self, echoes: [Echo]) {
  @pointing = @pointing.flipped()
  @recenter(echoes)
}

// Points at the locked reflector again, after the instrument itself has moved.
pub fn Telescope.recenter(edit self, echoes: [Echo]) {
  if @target_among(echoes) is some(index) { @pointing = echoes[index].reading(@pointing.face()) }
}

// Locks onto the reflector that's nearest to the center of the view. If there's none, it lets go.
pub fn Telescope.lock_nearest(edit self, echoes: [Echo]) {
  claim (@lock is not none) == echoes.any(echo => is_in_view(old @pointing, echo))

  // If any other reflector was in view, the lock says so.
  claim if @lock is some(lock) {
    every echo in echoes {
      if is_in_view(old @pointing, echo) and echo.source != lock.target { lock.is_crowded }
    }
  }

  @lock = none
  if nearest_in_view(@pointing, echoes) is some(echo) { @lock_onto(echo, echoes) }
}

// Sweeps a fan of light sideways, and locks onto the first reflector that it meets at any height.
// If there's none, it stops at the end of the sweep.
pub fn Telescope.search(edit self, sweep: Sweep, echoes: [Echo]) {
  current = @target_among(echoes)
  turns = List.filled_by(echoes.size, index => {
    difference = echoes[index].reading(@pointing.face()).horizontal - @pointing.horizontal
    turn = angles.wrap(if sweep < 0 { -difference } else { difference })

    // Reflectors on one bearing are taken in the list's order, so that repeated searches visit
    // each.
    is_passed = current is some(at) and (index == at or (turn == 0 and index < at))
    if is_passed { full_turn } else { turn }
  })

  if turns.find_min_by(turn => turn) is some(first) and turns[first] <= sweep.abs() {
    @lock_onto(echoes[first], echoes)
  } else {
    @turn_to(@pointing.plus(sweep, 0))
  }
}

// Keeps up with the target for one tick.
pub fn Telescope.follow(edit self, echoes: [Echo]) {
  // It never changes to another reflector without saying so, and a doubt never wears off.
  claim if @lock is some(now) {
    old @lock is some(was)
      and (now.was_relocked
        or (now.target == was.target and now.is_crowded == was.is_crowded and not was.was_relocked))
  }

  lock = @lock else return
  if @target_among(echoes) is some(index) {
    reading = echoes[index].reading(@pointing.face())
    @lock = Lock { ..lock, speed: angles.turn_between(@pointing.horizontal, reading.horizontal) }
    @pointing = reading
    return
  }

  @pointing = @pointing.plus(lock.speed, 0)
  if nearest_in_view(@pointing, echoes) is some(echo) {
    @pointing = echo.reading(@pointing.face())
    @lock = Lock { ..lock, target: echo.source, was_relocked: true, hidden_ticks: 0 }
  } else if lock.hidden_ticks < max_coast_ticks {
    @lock = Lock { ..lock, hidden_ticks: lock.hidden_ticks + 1 }
  } else {
    @lock = none
  }
}

fn Telescope.lock_onto(edit self, echo: Echo, echoes: [Echo]) {
  claim @lock is some(lock) and lock.target == echo.source
  claim if @lock is some(lock) and is_in_view(old @pointing, echo) {
    every other in echoes {
      if is_in_view(old @pointing, other) and other.source != echo.source { lock.is_crowded }
    }
  }

  face = @pointing.face()
  @pointing = echo.reading(face)

  // Two reflectors can be in one view if they're up to its whole width apart.
  is_crowded = echoes.any(
    other => other.source != echo.source
      and separation(@pointing, other.reading(face)) <= 2 * view_radius
  )
  @lock = Lock { target: echo.source, is_crowded }
}

// Where the target is in `echoes`, if the telescope still has it in sight.
fn Telescope.target_among(self, echoes: [Echo]) -> Int? {
  lock = try @lock
  if lock.is_coasting() { return none }
  echoes.find_where(echo => echo.source == lock.target)
}

fn nearest_in_view(pointing: Reading, echoes: [Echo]) -> Echo? {
  claim (result is not none) == echoes.any(echo => is_in_view(pointing, echo))
  claim if result is some(echo) { is_in_view(pointing, echo) }

  in_view = echoes.filter(echo => is_in_view(pointing, echo))
  in_view.min_by(echo => separation(pointing, echo.reading(pointing.face())))
}

fn is_in_view(pointing: Reading, echo: Echo) -> Bool {
  separation(pointing, echo.reading(pointing.face())) <= view_radius
}

fn separation(a: Reading, b: Reading) -> Int {
  max(
    angles.turn_between(a.horizontal, b.horizontal).abs(),
    angles.turn_between(a.vertical, b.vertical).abs(),
  )
}
