// The ranch's yards, in the order that teaches the game.
import ./mind { Mind }
import ./plan { Plan }
import ./yard { Yard }

pub data Level {
  title: Text,
  brief: Text,  // The line breaks in a brief or a hint are ignored.
  hint: Text,
  par: Size,  // the fewest noises that it's known to take
  plan: Plan,
}

pub fn Level.start(self) -> Yard {
  @plan.build() catch _ { panic("every level's plan is valid") }
}

pub type LevelIndex = Int where 0 <= it < levels.size

pub const levels: List<Level> = [
  Level {
    title: "First Day",
    brief: """
      These goats have never heard a dinner gong. Stand near both, make a noise, and feed them
      with your very next move. From then on they'll run to that noise. Call them into their pen.
      """,
    hint: """
      Get a * beside both goats in the ledger, and press g and then f. They run straight at you
      and stop when they're blocked, so line them up with the gap before you call from the back of
      the pen.
      """,
    par: 3,
    plan: Plan {
      map: """
        ###############
        #.........#...#
        #..1......#####
        #.........#ggg#
        #@..2......ggg#
        #.........#ggg#
        #.........#####
        #.........#...#
        ###############
        """,
      animals: [(:goat, Mind()), (:goat, Mind())],
      scoops: 2,
    },
  },
  Level {
    title: "Mind the Supper",
    brief: """
      The hands have laid their supper in the yard, and a running pig goes round nothing. Each
      call that brings no food costs some trust, and there's only one scoop. Walk into a gate to
      open it.
      """,
    hint: """
      An animal closes its longer gap to you first, so lead them along the top fence. Feed them
      when they've just come running.
      """,
    par: 4,
    plan: Plan {
      map: """
        ###############
        #.............#
        #.........#####
        #.1..SS...#ppp#
        #..@.SS...+ppp#
        #.2..SS...#ppp#
        #.........#####
        #.............#
        ###############
        """,
      animals: [(:pig, Mind(whistle: 2)), (:pig, Mind(whistle: 2))],
      scoops: 1,
    },
  },
  Level {
    title: "Two Tongues",
    brief: """
      A pen doesn't hold an animal that's called. If goats and geese learn the same noise, they'll
      both come to it. The gong carries 9 steps, the whistle 5 and the pail 3.
      """,
    hint: """
      Teach the goats one noise and the geese another. An animal that hears a noise but can't
      reach the feed gains no trust in it.
      """,
    par: 5,
    plan: Plan {
      map: """
        ###############
        #..#ggg#vvv#..#
        #..#ggg#vvv#..#
        #..##.###.##..#
        #.............#
        #......@......#
        #.3.........1.#
        #..4...S...2..#
        ###############
        """,
      animals: [(:goat, Mind()), (:goat, Mind()), (:goose, Mind()), (:goose, Mind())],
      scoops: 3,
    },
  },
  Level {
    title: "Old Habits",
    brief: """
      The last cook rang the gong for everything, and left you no feed at all. You can't teach
      these animals anything new, but they can still forget.
      """,
    hint: """
      Wear out the gong until the pigs like the whistle better. The goats will still come to the
      gong.
      """,
    par: 4,
    plan: Plan {
      map: """
        ###############
        #.............#
        ####.......####
        #pp#..1.3..#gg#
        #pp....@....gg#
        #pp#..4.2..#gg#
        ####.......####
        #S...........S#
        ###############
        """,
      animals: [
        (:goat, Mind(gong: 6)),
        (:goat, Mind(gong: 6)),
        (:pig, Mind(gong: 5, whistle: 3)),
        (:pig, Mind(gong: 5, whistle: 3)),
      ],
      scoops: 0,
    },
  },
  Level {
    title: "Through the Hedge",
    brief: """
      Three animals who run together, touching, are a herd, and a herd can flatten a hedge. Only
      two of these goats know the whistle. You can climb the stile, but they can't.
      """,
    hint: """
      Whistle the two over to the stray, and give all three the same lesson. Then call from beyond
      the hedge, well away from the supper.
      """,
    par: 4,
    plan: Plan {
      map: """
        ###############
        #......%......#
        #.1....%..#####
        #......%..#ggg#
        #..2.@.%...ggg#
        #......%..#ggg#
        #......%..#####
        #3.....s...S..#
        ###############
        """,
      animals: [(:goat, Mind(whistle: 2)), (:goat, Mind(whistle: 2)), (:goat, Mind())],
      scoops: 2,
    },
  },
  Level {
    title: "Wet Feet, Sure Feet",
    brief: """
      Geese swim and goats climb rocks, and you do neither. You can't get into these pens at all,
      but a noise carries over any fence.
      """,
    hint: """
      Get each kind into line with the way to its pen, and then call from the far end of the alley
      between the pens.
      """,
    par: 7,
    plan: Plan {
      map: """
        ###############
        #....~~~..#vvv#
        #.1..~~~~~~vvv#
        #..3.~~~..#####
        #@...s.s......#
        #..4.^^^.S#####
        #.2..^^^^^^ggg#
        #....^^^..#ggg#
        ###############
        """,
      animals: [
        (:goat, Mind()),
        (:goat, Mind()),
        (:goose, Mind(whistle: 2)),
        (:goose, Mind(whistle: 2)),
      ],
      scoops: 3,
    },
  },
  Level {
    title: "The Treadmill",
    brief: """
      The mill gate is too heavy for you, but a herd that runs over the treadmill will raise it. A
      pig counts as two, so a pig and one goose are a herd.
      """,
    hint: """
      Teach the pig the geese's noise, and bunch them up before you call them over the treadmill.
      Stragglers don't count.
      """,
    par: 6,
    plan: Plan {
      map: """
        ###############
        #.1.....#..#vv#
        #.......X...vv#
        #...###.#..####
        #.@..T..#...S.#
        #...###.#..####
        #.......#...pp#
        #.2....3#..#pp#
        ###############
        """,
      animals: [(:goose, Mind(gong: 2)), (:goose, Mind(gong: 2)), (:pig, Mind())],
      scoops: 3,
    },
  },
  Level {
    title: "The Bull",
    brief: """
      The bull charges down his red lane if you step into it, or if he hears any noise. He'll
      chase off a lone animal, but a herd stops him. The animals always run first.
      """,
    hint: """
      Stand just beside his lane and call, so that the goats stop in it. Then cross below them.
      """,
    par: 3,
    plan: Plan {
      map: """
        ###############
        #....B....1...#
        #.......2.....#
        #.........3...#
        #..........####
        #.@........#gg#
        #...........gg#
        #S.........#gg#
        ###############
        """,
      animals: [(:goat, Mind(gong: 2)), (:goat, Mind(gong: 2)), (:goat, Mind(gong: 2))],
      scoops: 1,
    },
  },
  Level {
    title: "Hold That Bull",
    brief: """
      This bull is pointed at the supper. The geese only know the gong, which he can hear from
      almost anywhere, so somebody will have to stand in his way.
      """,
    hint: """
      Two pigs are a herd. Whistle them into the lane, and leave them there while you ring for the
      geese.
      """,
    par: 7,
    plan: Plan {
      map: """
        ###############
        #vv#...B...#pp#
        #vv.........pp#
        ####.......####
        #.......3.....#
        #..@.....4..1.#
        #............2#
        #......S......#
        ###############
        """,
      animals: [
        (:goose, Mind(gong: 2)),
        (:goose, Mind(gong: 2)),
        (:pig, Mind(whistle: 2)),
        (:pig, Mind(whistle: 2)),
      ],
      scoops: 2,
    },
  },
  Level {
    title: "The Whole Ranch",
    brief: """
      Three kinds, a hedge, a treadmill, a bull and four scoops of feed. The hands are already
      washing up for supper. Get everybody home.
      """,
    hint: """
      Goats and geese can make a herd together. Raise the mill gate before you pen anyone, and
      remember who else can hear you.
      """,
    par: 9,
    plan: Plan {
      map: """
        ###############
        #vv~.1.%..B...#
        #vv~..2%....5.#
        ####...%.....6#
        #.3.@..%.....S#
        #4.....s...####
        ####.T.%...+pp#
        #ggX...%...#pp#
        ###############
        """,
      animals: [
        (:goat, Mind(whistle: 3)),
        (:goat, Mind(whistle: 3)),
        (:goose, Mind()),
        (:goose, Mind()),
        (:pig, Mind(gong: 3)),
        (:pig, Mind(gong: 3)),
      ],
      scoops: 4,
    },
  },
]
