// The motorized telescope: where it points, and how it finds a reflector and follows it.
import ./angles { Face, Reading, degree, full_turn }
import ./world { Echo, Reflector }

const view_radius = degree  // The camera sees this far from its center, on each circle.
const max_coast_ticks = 30

// How far to sweep, which is clockwise if it's positive.
pub type Sweep = Int where -full_turn <= it <= full_turn

// What picks out a reflector. A lock uses the camera, and a search uses a fan of light, which can't
// tell heights apart.
pub type Finder = camera | fan

pub data Lock {
  target: Reflector,
  is_crowded: Bool,  // Another reflector was so close that it might have been the one meant.
  was_relocked: Bool = false,  // Sight was lost, so this may not be the reflector that it began on.
  speed: Int = 0,  // How far the target went round the horizontal circle in its last tick.
  hidden_ticks: Int = 0,
}

// While its target is hidden, the telescope goes on turning, to meet it on the other side.
pub fn Lock.is_coasting(self) -> Bool { @hidden_ticks > 0 }

// The lock has every warning that it had, and it's on the same reflector unless it says otherwise.
pub spec fn keeps_doubts(before: Lock?, after: Lock?) -> Bool {
  if after is some(now) {
    before is some(was)
      and now.is_crowded == was.is_crowded
      and (now.was_relocked or (now.target == was.target and not was.was_relocked))
  } else {
    true
  }
}

pub type Telescope {
  pub readonly pointing: Reading = Reading { horizontal: 0, vertical: 90 * degree },
  pub readonly lock: Lock? = none,
}
  // A doubt never wears off. Only choosing a target afresh clears it.
  claim every pub method except [lock_nearest, search] { keeps_doubts(old @lock, @lock) }

pub fn Telescope.new() -> Telescope { Telescope {} }

pub fn Telescope.turn_to(edit self, pointing: Reading) {
  @pointing = pointing
  @lock = none
}

// Changes face, and stays on the same reflector.
pub fn Telescope.flip(edit self, echoes: [Echo]) {
  claim @lock == old @lock

  @pointing = @pointing.flipped()
  @recenter(echoes)
}

// Points at the locked reflector again, after the instrument itself has moved.
pub fn Telescope.recenter(edit self, echoes: [Echo]) {
  if @target_among(echoes) is some(index) { @pointing = echoes[index].reading(@pointing.face()) }
}

// Locks onto the reflector that's nearest to the center of the view. If there's none, it lets go.
pub fn Telescope.lock_nearest(edit self, echoes: [Echo]) {
  claim (@lock is not none) == echoes.any(echo => is_in_view(old @pointing, echo))
  claim @tells_of_crowding(echoes, (old @pointing).face(), :camera)

  // If any other reflector was in view, the lock says so.
  claim if @lock is some(lock) {
    every echo in echoes {
      if is_in_view(old @pointing, echo) and echo.source != lock.target { lock.is_crowded }
    }
  }

  @lock = none
  if nearest_in_view(@pointing, echoes) is some(echo) { @lock_onto(echo, echoes, :camera) }
}

// Sweeps a fan of light sideways, and locks onto the first reflector that it meets at any height.
// If there's none, it stops at the end of the sweep.
pub fn Telescope.search(edit self, sweep: Sweep, echoes: [Echo]) {
  claim @tells_of_crowding(echoes, (old @pointing).face(), :fan)

  // If the fan would have met any other reflector within a degree either way, the lock says so.
  claim if @lock is some(lock) {
    every echo in echoes {
      bearing = echo.reading((old @pointing).face()).horizontal
      if angles.turn_between(@pointing.horizontal, bearing).abs() <= degree {
        echo.source == lock.target or lock.is_crowded
      }
    }
  }

  current = @target_among(echoes)
  turns = List.filled_by(echoes.size, index => {
    difference = echoes[index].reading(@pointing.face()).horizontal - @pointing.horizontal
    turn = angles.wrap(if sweep < 0 { -difference } else { difference })

    // Reflectors on one bearing are taken in the list's order, so that repeated searches visit
    // each.
    is_passed = current is some(at) and (index == at or (turn == 0 and index < at))
    if is_passed { full_turn } else { turn }
  })

  if turns.find_min_by(turn => turn) is some(first) and turns[first] <= sweep.abs() {
    @lock_onto(echoes[first], echoes, :fan)
  } else {
    @turn_to(@pointing.plus(sweep, 0))
  }
}

// Keeps up with the target for one tick.
pub fn Telescope.follow(edit self, echoes: [Echo]) {
  // Whatever it picks up after coasting is in doubt, even if that's the same reflector.
  claim if old @lock is some(was) and was.is_coasting() and @lock is some(now) {
    now.is_coasting() or now.was_relocked
  }

  lock = @lock else return
  if @target_among(echoes) is some(index) {
    reading = echoes[index].reading(@pointing.face())
    @lock = Lock { ..lock, speed: angles.turn_between(@pointing.horizontal, reading.horizontal) }
    @pointing = reading
    return
  }

  @pointing = @pointing.plus(lock.speed, 0)
  if nearest_in_view(@pointing, echoes) is some(echo) {
    @pointing = echo.reading(@pointing.face())
    @lock = Lock { ..lock, target: echo.source, was_relocked: true, hidden_ticks: 0 }
  } else if lock.hidden_ticks < max_coast_ticks {
    @lock = Lock { ..lock, hidden_ticks: lock.hidden_ticks + 1 }
  } else {
    @lock = none
  }
}

fn Telescope.lock_onto(edit self, echo: Echo, echoes: [Echo], finder: Finder) {
  claim @lock is some(lock) and lock.target == echo.source
  claim @tells_of_crowding(echoes, (old @pointing).face(), finder)
  claim if @lock is some(lock) and is_in_view(old @pointing, echo) {
    every other in echoes {
      if is_in_view(old @pointing, other) and other.source != echo.source { lock.is_crowded }
    }
  }

  face = @pointing.face()
  @pointing = echo.reading(face)

  // Two reflectors can be in one view if they're up to its whole width apart.
  is_crowded = echoes.any(
    other => other.source != echo.source
      and finder.separation(@pointing, other.reading(face)) <= 2 * view_radius
  )
  @lock = Lock { target: echo.source, is_crowded }
}

// A lock is marked as crowded just when another reflector is within 2 degrees: on both circles for
// the camera, and at any height for the fan.
pub spec fn Telescope.tells_of_crowding(self, echoes: [Echo], face: Face, finder: Finder) -> Bool {
  lock = @lock else return true
  lock.is_crowded == any other in echoes {
    seen = other.reading(face)
    aim = if finder is :fan { Reading { ..@pointing, vertical: seen.vertical } } else { @pointing }
    other.source != lock.target and angles.are_within(20_000, aim, seen)
  }
}

// Where the target is in `echoes`, if the telescope still has it in sight.
fn Telescope.target_among(self, echoes: [Echo]) -> Int? {
  lock = try @lock
  if lock.is_coasting() { return none }
  echoes.find_where(echo => echo.source == lock.target)
}

fn nearest_in_view(pointing: Reading, echoes: [Echo]) -> Echo? {
  claim (result is not none) == echoes.any(echo => is_in_view(pointing, echo))
  claim if result is some(echo) { is_in_view(pointing, echo) }

  in_view = echoes.filter(echo => is_in_view(pointing, echo))
  in_view.min_by(echo => Finder.camera.separation(pointing, echo.reading(pointing.face())))
}

fn is_in_view(pointing: Reading, echo: Echo) -> Bool {
  Finder.camera.separation(pointing, echo.reading(pointing.face())) <= view_radius
}

fn Finder.separation(self, a: Reading, b: Reading) -> Int {
  sideways = angles.turn_between(a.horizontal, b.horizontal).abs()
  match self {
    :camera => max(sideways, angles.turn_between(a.vertical, b.vertical).abs())
    :fan => sideways
  }
}
