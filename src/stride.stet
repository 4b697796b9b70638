// How far a stride goes. Each of its steps is then an ordinary move.
import ./grid { Direction, Spot }
import ./yard { Yard }

pub type Length = Int where 1 <= it <= 3

// The first step is always tried, even if it's refused, opens a gate or sets off the bull. Those
// end the stride, and any other step leaves the ground and the bull's lane as they were.
pub fn length(yard: Yard, direction: Direction) -> Length {
  first = quiet_step(yard, yard.cook, direction) else return 1
  second = quiet_step(yard, first, direction) else return 1
  if quiet_step(yard, second, direction) is none { 2 } else { 3 }
}

// Returns the next spot, if the cook can walk onto it without setting off the bull.
fn quiet_step(yard: Yard, from: Spot, direction: Direction) -> Spot? {
  ahead = try from.step(direction)
  if yard.can_walk_onto(ahead) and not yard.bull_lane().has(ahead) { ahead } else { none }
}
