// The animals that the cook has to pen.
import ./grid { Spot }
import ./mind { Mind }

// `heft` is how much it counts for in a herd.
pub table Kind | heft: Int {
  goat         | 1
  goose        | 1
  pig          | 2
}

pub data Animal { kind: Kind, at: Spot, mind: Mind }
