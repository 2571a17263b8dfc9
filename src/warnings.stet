// Every reason to doubt what's reported, and when it's given.
import ./marks { Mark, Point }
import ./resection { Sight }
import ./setup { Setup }
import ./telescope { Lock }
import ./world { Tripod }

// How far a sight may be from where it should land. Beyond that, a new sight has `mark_mismatch`,
// and a kept one gives every shot `setup_disputed`.
const mark_tolerance = 0.02

// A reflector this near a mark's is more likely that one than the pole's, and has `on_mark`.
const mark_radius = 0.20

// README.md promises that a reply's warnings come in this order.
pub type Warning = crowded | relocked | mark_mismatch | out_of_level | setup_disputed | on_mark

pub spec fn are_in_order(warnings: [Warning]) -> Bool {
  every at in 1..warnings.size { Int(warnings[at - 1]) < Int(warnings[at]) }
}

// ## The warnings of each kind of reply

pub fn of_aim(lock: Lock?, tripod: Tripod) -> List<Warning> {
  var warnings = of_lock(lock)
  if not tripod.is_level() { warnings.push(:out_of_level) }
  warnings
}

pub fn of_sight(lock: Lock?, setup: Setup, kept: [Sight], sight: Sight) -> List<Warning> {
  var warnings = of_lock(lock)
  if is_mark_mismatch(setup, kept, sight) { warnings.push(:mark_mismatch) }
  warnings
}

// A shot is any measurement but a sight.
pub fn of_shot(lock: Lock?, setup: Setup, kept: [Sight]) -> List<Warning> {
  var warnings = of_lock(lock)
  if is_setup_disputed(setup, kept) { warnings.push(:setup_disputed) }
  warnings
}

// A shot that has directions gets this one too, after its own.
pub fn add_for_directions(edit warnings: List<Warning>, reflector: Point) {
  if is_on_mark(reflector) { warnings.push(:on_mark) }
}

// The telescope notes these as it locks and follows.
fn of_lock(lock: Lock?) -> List<Warning> {
  var warnings = List<Warning>()
  if lock is some(held) {
    if held.is_crowded { warnings.push(:crowded) }
    if held.was_relocked { warnings.push(:relocked) }
  }

  warnings
}

// ## The rules

// A new sight isn't compared with the one that it's about to replace.
fn is_mark_mismatch(setup: Setup, kept: [Sight], sight: Sight) -> Bool {
  claim result == is_mark_mismatch_spec(setup, kept, sight)

  misplaces(setup, sight)
    or kept.any(other => other.mark != sight.mark and are_at_odds(sight, other))
}

fn is_setup_disputed(setup: Setup, kept: [Sight]) -> Bool {
  kept.any(sight => misplaces(setup, sight))
}

fn is_on_mark(reflector: Point) -> Bool {
  claim result == is_on_mark_spec(reflector)

  Mark.all.any(mark => (reflector - mark.published()).length() <= mark_radius)
}

// Whether the setup is valid, and the sight lands too far from its mark under it.
fn misplaces(setup: Setup, sight: Sight) -> Bool {
  setup is :valid(pose) and pose.residual(sight) > mark_tolerance
}

// Even without a setup, two sights have to be as far apart as their marks are, both on the plan and
// in height.
fn are_at_odds(a: Sight, b: Sight) -> Bool {
  claim result == are_at_odds_spec(a, b)

  (seen, known) = (a.offset() - b.offset(), a.mark.published() - b.mark.published())
  gap = (seen.xy().length() - known.xy().length()).hypot(seen.z - known.z)
  not (gap <= mark_tolerance)
}

// ## What claims check the rules against

// A sight is over 2 cm from where the setup puts its mark, or from wherever the sight of another
// could put it.
pub spec fn is_mark_mismatch_spec(setup: Setup, kept: [Sight], sight: Sight) -> Bool {
  (setup is :valid(pose) and pose.residual(sight) > 0.02)
    or kept.any(other => other.mark != sight.mark and are_at_odds_spec(sight, other))
}

// With one sight on its mark, no level turn brings the other within 2 cm of its own.
spec fn are_at_odds_spec(a: Sight, b: Sight) -> Bool {
  (seen, known) = (a.offset() - b.offset(), a.mark.published() - b.mark.published())
  not ((seen.xy().length() - known.xy().length()).hypot(seen.z - known.z) <= 0.02)
}

pub spec fn is_on_mark_spec(point: Point) -> Bool {
  any mark in Mark.all { (point - mark.published()).length() <= 0.20 }
}
