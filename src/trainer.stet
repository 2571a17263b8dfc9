// What a trainer works out from where things really are, which the instrument can't know.
import ./lot
import ./marks { Point }
import ./station { Station, StationRefusal }
import ./world { Reflector, Tripod, min_range }

// Noise can put directions to the boundary just over it, so a step may aim this far off the lot.
const max_overstep = 0.10

// What's really so, for a trainer to check the field software against.
pub data Truth { tripod: Tripod, assistant: Point, target: (Reflector, Point)? }

pub fn truth_of(station: Station) -> Truth {
  target = station.telescope.lock.map(lock => (lock.target, station.world.position_of(lock.target)))
  Truth { tripod: station.world.tripod, assistant: station.world.position_of(:assistant), target }
}

// Sends the assistant along and across the line from where the instrument really is.
pub fn step_assistant(edit station: Station, away: F64, right: F64) {
  start = station.world.position_of(:assistant).xy()
  line = start - station.world.tripod.position.xy()
  if line.length() < min_range { fail StationRefusal.no_room }

  outward = line.scale(1.0 / line.length())
  goal = start + outward.scale(away) - outward.perpendicular().scale(right)
  end = lot.nearest_inside(goal)

  // This is rounded to nanometers, or a float's last digit could refuse exactly 10 cm.
  if not ((goal - end).length().round_to(9) <= max_overstep) { fail StationRefusal.no_room }
  station.send_assistant([end])
}
