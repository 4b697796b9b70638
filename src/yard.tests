import ./helpers { after }
import ./plan { Plan }

fn empty_yard(map: Str) -> Yard { Plan { map }.build() }

test "the cook walks on grass, and not through a fence, the supper or the edge" {
  yard = empty_yard("@.#\n.S.")
  expect after(yard, "R").cook == Spot { x: 1, y: 0 }
  expect after(yard, each("RR", "RD", "U", "L")) fails :in_the_way
}

test "walking into a gate opens it, and she can shut it behind her" {
  yard = empty_yard("@+.")
  gate = Spot { x: 1, y: 0 }
  expect after(yard, "R").ground.at(gate) == :open_gate and after(yard, "R").cook == yard.cook
  expect after(yard, "RRRs").ground.at(gate) == :shut_gate
}

test "she can only shut an open gate that's beside her" {
  expect after(empty_yard("@+."), each("s", "RRs")) fails :no_gate_to_shut
}
