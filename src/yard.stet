// One yard in play, and what the cook's moves do to it.
import ./grid { Direction, Spot }
import ./ground { Ground }

pub type Move = walk(Direction) | shut_gates

// Why a move wasn't made. A refused move changes nothing.
pub type Refusal = in_the_way | no_gate_to_shut

pub type Yard { pub readonly ground: Ground, pub readonly cook: Spot }

pub fn Yard.new(ground: Ground, cook: Spot) -> Yard { Yard { ground, cook } }

pub fn Yard.play(edit self, move: Move) {
  match move {
    :walk(direction) => @walk(direction)
    :shut_gates => @shut_gates()
  }
}

// Walking into a shut gate opens it, and takes the whole move.
fn Yard.walk(edit self, direction: Direction) {
  ahead = @cook.step(direction) else fail Refusal.in_the_way
  if @ground.at(ahead) is :shut_gate {
    @ground.put(ahead, :open_gate)
  } else if @ground.at(ahead).lets_cook_in() {
    @cook = ahead
  } else {
    fail Refusal.in_the_way
  }
}

fn Yard.shut_gates(edit self) {
  gates =
    Direction.all.filter_map(direction => @cook.step(direction)).filter(spot => @can_shut(spot))
  if gates.is_empty() { fail Refusal.no_gate_to_shut }
  for gate in gates { @ground.put(gate, :shut_gate) }
}

fn Yard.can_shut(self, spot: Spot) -> Bool { @ground.at(spot) is :open_gate }
