// What makes a herd strong enough to matter.
part proofs/herd

import ./animal { Animal, are_apart }
import ./grid { Spot }

// Three goats or geese, or a pig and any other animal.
pub const heft_needed = 3

// Whether the animal at `spot` is in a herd: a group of `animals` who touch one another, at the
// sides or the corners, and have enough heft between them.
pub fn is_in_herd(spot: Spot, animals: [Animal]) -> Bool {
  proved require are_apart(animals)
  claim result == has_herd_at(spot, animals)

  var group = animals.filter(animal => animal.at == spot)
  loop {
    invariant is_gathered(spot, animals, group)
    decreases animals.size - group.size

    grown = animals.filter(animal => group.any(member => member.at.touches(animal.at)))
    prove are_apart(grown)
    proof pigeonhole(group, member => member, grown)
    prove is_gathered(spot, animals, grown)
    if grown.size == group.size {
      proof heavy_group_is_herd(spot, animals, group)
      proof whole_herd_is_heavy(spot, animals, group)
      return group.sum(member => member.kind.heft) >= heft_needed
    }

    group = grown
  }
}

// The same rule, from the game's own words: the animal at `spot` touches another, and either one of
// the two is a pig or a third touches one of them.
pub spec fn has_herd_at(spot: Spot, animals: [Animal]) -> Bool {
  any first in animals {
    first.at == spot and any second in animals {
      are_neighbors(first.at, second.at)
        and (first.kind is :pig or second.kind is :pig or any third in animals {
          third.at != first.at
            and third.at != second.at
            and (are_neighbors(third.at, first.at) or are_neighbors(third.at, second.at))
        })
    }
  }
}

spec fn are_neighbors(a: Spot, b: Spot) -> Bool {
  a != b and -1 <= a.x - b.x <= 1 and -1 <= a.y - b.y <= 1
}
