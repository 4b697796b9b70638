// The animals that the cook has to pen.
import ./grid { Spot }
import ./mind { Mind }

pub table Kind | plural: Str {
  goat         | "goats"
  goose        | "geese"
  pig          | "pigs"
}

pub data Animal { kind: Kind, at: Spot, mind: Mind }
