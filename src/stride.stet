// How far a stride goes. Each of its steps is then an ordinary move.
import ./grid { Direction, Spot }
import ./yard { Yard }

pub type Length = Int where 1 <= it <= 3

// The first step is always tried, even if it's refused, opens a gate or sets off the bull. Those
// end the stride, and any other step leaves the ground and the bull's lane as they were.
pub fn length(yard: Yard, direction: Direction) -> Length {
  first = quiet_step(yard, yard.cook, direction) else return 1
  second = quiet_step(yard, first, direction) else return 1
  if quiet_step(yard, second, direction) is none { 2 } else { 3 }
}

// Returns the next spot, if the cook can walk onto it without setting off the bull.
fn quiet_step(yard: Yard, from: Spot, direction: Direction) -> Spot? {
  ahead = try from.step(direction)
  if yard.can_walk_onto(ahead) and not yard.bull_lane().has(ahead) { ahead } else { none }
}

// A stride goes as far as plain arrows would before one was refused, opened a gate or set off the
// bull, but at least one step and at most three.
pub proof fn stops_where_arrows_would(yard: Yard, direction: Direction) {
  require yard.phase is :ready

  claim length(yard, direction) == max(quiet_walks(yard, direction, 3), 1)

  foresees_a_walk(yard, yard, direction)
  if after_quiet_walk(yard, direction) is some(first) {
    foresees_a_walk(yard, first, direction)
    if after_quiet_walk(first, direction) is some(second) {
      foresees_a_walk(yard, second, direction)
      spec third = Int(after_quiet_walk(second, direction) is not none)
      prove length(yard, direction) == 2 + third
    }
  }
}

// How many walks in a row, up to the limit, would move the cook and leave the bull still.
spec fn quiet_walks(yard: Yard, direction: Direction, limit: Int) -> Int {
  if limit <= 0 { return 0 }
  next = after_quiet_walk(yard, direction) else return 0
  1 + quiet_walks(next, direction, limit - 1)
}

// This is only for the claim, and goes by what the move really does.
fn after_quiet_walk(before: Yard, direction: Direction) -> Yard? {
  var yard = copy before
  yard.play(:walk(direction)) catch _ { return none }
  if yard.cook == before.cook or yard.is_in_motion() { none } else { yard }
}

// The yard that a stride began in is enough to tell what each later step will do.
proof fn foresees_a_walk(start: Yard, now: Yard, direction: Direction) {
  require is_in_stride(start, now)

  claim after_quiet_walk(now, direction)?.cook == quiet_step(start, now.cook, direction)
  claim if after_quiet_walk(now, direction) is some(next) { is_in_stride(start, next) }
}

spec fn is_in_stride(start: Yard, now: Yard) -> Bool {
  now.phase is :ready and now.ground == start.ground and now.bull == start.bull
}
