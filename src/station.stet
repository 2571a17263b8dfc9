// The instrument as a whole, and the rules for what it will and won't report.
import ./angles { Reading }
import ./telescope { Sweep, Telescope }
import ./world { World }

// Why a command wasn't carried out.
pub type Refusal = no_target

// A reason to doubt what's reported.
pub type Warning = crowded

pub type LockState = unlocked | locked

// Where the telescope is pointing.
pub data Aim { reading: Reading, lock: LockState, warnings: List<Warning> }

pub type Station { pub readonly world: World, pub readonly telescope: Telescope }

pub fn Station.new(seed: Int) -> Station { Station { world: World(seed), telescope: Telescope() } }

// ## Aiming

pub fn Station.aim(self) -> Aim {
  lock = if @telescope.lock is none { LockState.unlocked } else { :locked }
  Aim { reading: @telescope.pointing, lock, warnings: @warnings() }
}

fn Station.warnings(self) -> List<Warning> {
  var warnings = List<Warning>()
  if @telescope.lock is some(lock) {
    if lock.is_crowded { warnings.push(:crowded) }
  }

  warnings
}

pub fn Station.turn_to(edit self, reading: Reading) { @telescope.turn_to(reading) }

pub fn Station.flip(edit self) { @telescope.flip(@world.echoes()) }

pub fn Station.lock_nearest(edit self) {
  @telescope.lock_nearest(@world.echoes())
  if @telescope.lock is none { fail Refusal.no_target }
}

pub fn Station.search(edit self, sweep: Sweep) {
  @telescope.search(sweep, @world.echoes())
  if @telescope.lock is none { fail Refusal.no_target }
}
