// What makes a herd strong enough to matter.
import ./animal { Animal }
import ./grid { Spot }

// Three goats or geese, or a pig and any other animal.
pub const heft_needed = 3

// Whether the animal at `spot` is in a herd: a group of `animals` who touch one another, at the
// sides or the corners, and have enough heft between them.
pub fn is_in_herd(spot: Spot, animals: [Animal]) -> Bool {
  var group = animals.filter(animal => animal.at == spot)
  loop {
    grown = animals.filter(animal => group.any(member => member.at.touches(animal.at)))
    if grown.size == group.size { return group.sum(member => member.kind.heft) >= heft_needed }
    group = grown
  }
}
