// The game around the yard. It knows nothing about the screen.
import ./plan { Plan }
import ./yard { Move, Refusal, Yard }

const first_yard = Plan {
  map: """
    ###############
    #.............#
    #.........#####
    #....SS...#...#
    #..@.SS...+...#
    #....SS...#...#
    #.........#####
    #.............#
    ###############
    """,
}

pub type App {
  pub readonly yard: Yard,
  pub readonly refusal: Refusal? = none,  // why the latest move wasn't made
}

pub fn App.new() -> App {
  App { yard: first_yard.build() catch _ { panic("the yard's plan is valid") } }
}

pub fn App.play(edit self, move: Move) {
  @refusal = none
  @yard.play(move) catch refusal { @refusal = refusal }
}
