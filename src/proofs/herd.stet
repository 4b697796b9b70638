// Why the search for a herd finds just what the rule calls one.
part of herd

// What's known of the group at each round of the search.
spec fn is_gathered(spot: Spot, animals: [Animal], group: [Animal]) -> Bool {
  are_apart(group)
    and (every member in group { animals.has(member) })
    and (every animal in animals {
      if animal.at == spot { group.has(animal) }
    })
    and (group.size == 0 or any first in animals { first.at == spot })
    and (has_herd_at(spot, animals)
      or every member in group { member.at == spot or are_neighbors(spot, member.at) })
}

proof fn heavy_group_is_herd(spot: Spot, animals: [Animal], group: [Animal]) {
  require is_gathered(spot, animals, group)
  claim if group.sum(member => member.kind.heft) >= 3 { has_herd_at(spot, animals) }
}

proof fn whole_herd_is_heavy(spot: Spot, animals: [Animal], group: [Animal]) {
  require is_gathered(spot, animals, group)
  require every member in group {
    every animal in animals {
      if are_neighbors(member.at, animal.at) { group.has(animal) }
    }
  }

  claim if has_herd_at(spot, animals) { group.sum(member => member.kind.heft) >= 3 }
}
