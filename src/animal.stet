// The animals that the cook has to pen.
import ./grid { Spot }
import ./mind { Mind }

// `heft` is how much it counts for in a herd.
pub table Kind | heft: Int {
  goat         | 1
  goose        | 1
  pig          | 2
}

pub data Animal { kind: Kind, at: Spot, mind: Mind }

pub spec fn are_apart(animals: [Animal]) -> Bool {
  every i in 0..animals.size {
    every j in 0..animals.size { i == j or animals[i].at != animals[j].at }
  }
}
