// The assistant, who walks the lot with a reflector on a pole.
import vectors { vec2 }
import ./lot { Spot }
import ./marks { Point }

// The simulation moves on once in each tick.
pub const tick = 100ms

const stride = 1.4 * tick.float_seconds()
const pole_height = 2.0

pub type Assistant { spot: Spot, route: List<Spot> = [] }

pub fn Assistant.new() -> Assistant { Assistant { spot: vec2(60.0, 44.0) } }

pub fn Assistant.reflector(self) -> Point { lot.above(@spot, pole_height) }

pub fn Assistant.is_walking(self) -> Bool { not @route.is_empty() }

// Sets off through each spot in turn, or stops if there are none. If something is in the way, it
// returns false and keeps to the route that it had.
pub fn Assistant.walk(edit self, route: [Spot]) -> Bool {
  var from = @spot
  for to in route {
    if not lot.has_room_between(from, to) { return false }
    from = to
  }

  @route = copy route
  true
}

// Takes one stride along the route, which may pass several of its spots.
pub fn Assistant.step(edit self) {
  var left = stride
  while @route.first() is some(goal) {
    gap = (goal - @spot).length()
    if gap > left {
      @spot = @spot.mix(goal, left / gap)
      return
    }

    left -= gap
    @spot = goal
    @route.remove(0)
  }
}
