// The game around the yard. It knows nothing about the screen.
import ./mind { Mind }
import ./plan { Plan }
import ./yard { Move, Refusal, Yard }

const first_yard = Plan {
  map: """
    ###############
    #.............#
    #.........#####
    #.1..SS...#ppp#
    #..@.SS...+ppp#
    #.2..SS...#ppp#
    #.........#####
    #.............#
    ###############
    """,
  animals: [(:pig, Mind(whistle: 2)), (:pig, Mind(whistle: 2))],
  scoops: 1,
}

pub type App {
  pub readonly yard: Yard,
  pub readonly refusal: Refusal? = none,  // why the latest move wasn't made
}

pub fn App.new() -> App {
  App { yard: first_yard.build() catch _ { panic("the yard's plan is valid") } }
}

pub fn App.beat(edit self) { @yard.beat() }

// A move that's made during a rush skips to the end of it, so typing speed never changes the
// result.
pub fn App.play(edit self, move: Move) {
  @yard.settle()
  @refusal = none
  @yard.play(move) catch refusal { @refusal = refusal }
}
