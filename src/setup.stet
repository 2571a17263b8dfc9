// What the instrument believes about where it stands, and how a fit changes that.
import ./resection { Fit, Pose }

const shift_tolerance = 0.02  // A fit that moves the station further than this says so.

// It's invalid once the tripod has moved.
pub type Setup = unset | valid(Pose) | invalid

// A fit that has become the setup.
pub data SetupChange {
  fit: Fit,
  moved: F64?,  // how far it shifted the station of a valid setup, if that's enough to tell
}

pub fn Setup.adopt(edit self, fit: Fit) -> SetupChange {
  moved = @shift_to(fit.pose)
  self = :valid(fit.pose)
  SetupChange { fit, moved }
}

fn Setup.shift_to(self, pose: Pose) -> F64? {
  :valid(present) = self else return none
  shift = (pose.position - present.position).length()
  if shift > shift_tolerance { shift } else { none }
}
