import ./animal { Kind }
import ./helpers { after }
import ./mind { Mind }
import ./plan { Plan }

fn empty_yard(map: Str) -> Yard { Plan { map }.build() }

// Every animal on the map is of this kind, and has this mind.
fn yard_of(kind: Kind, mind: Mind, map: Str) -> Yard {
  count = map.char_list().count(symbol => symbol.is_digit())
  Plan { map, animals: List.filled(count, (kind, mind)), scoops: 2 }.build()
}

fn Yard.trusts(self, sound: Sound) -> List<Int> {
  @animals.map(animal => Int(animal.mind.trust(sound)))
}

test "the cook walks on grass, and not through a fence, the supper or the edge" {
  yard = empty_yard("@.#\n.S.")
  expect after(yard, "R").cook == Spot { x: 1, y: 0 }
  expect after(yard, each("RR", "RD", "U", "L")) fails :in_the_way
}

test "walking into a gate opens it, and she can shut it behind her" {
  yard = empty_yard("@+.")
  gate = Spot { x: 1, y: 0 }
  expect after(yard, "R").ground.at(gate) == :open_gate and after(yard, "R").cook == yard.cook
  expect after(yard, "RRRs").ground.at(gate) == :shut_gate
}

test "she can only shut an open gate that's beside her" {
  expect after(empty_yard("@+."), each("s", "RRs")) fails :no_gate_to_shut
}

test "a gate can't be shut on an animal" {
  var yard = yard_of(:goat, Mind(), "@/1")
  yard.animals[0].at = Spot { x: 1, y: 0 }
  expect after(yard, "s") fails :no_gate_to_shut
}

test "each sound is heard as far as its earshot, even through a fence" {
  (letter, gap) = each(("g", 7), ("w", 3), ("p", 1))
  yard = after(yard_of(:goat, Mind(), "@#{".".repeat(gap)}12"), letter)
  expect yard.animals.map(animal => animal.mind.heard is not none) == [true, false]
}

test "only an animal that reaches the feed learns from it" {
  expect after(yard_of(:goat, Mind(), "@123"), "gf").trusts(:gong) == [3, 3, 0]
  expect after(yard_of(:goat, Mind(), "2.@+1\n..#..\n..3.."), "gf").trusts(:gong) == [0, 3, 0]
}

test "food teaches nothing unless a sound came just before it" {
  expect after(yard_of(:goat, Mind(), "@.1"), each("f", "fg", "gRf")).trusts(:gong) == [0]
}

test "an animal that didn't hear a sound doesn't lose trust in it" {
  yard = yard_of(:goat, Mind(gong: 5, pail: 2), "@..12")
  expect after(yard, "pR").trusts(:pail) == [1, 2]
}

test "the feed runs out" {
  expect after(yard_of(:goat, Mind(), "@1"), "fff") fails :no_feed
}
