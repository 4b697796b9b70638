import ./animal { Kind }
import ./helpers { after }
import ./mind { Mind }
import ./plan { Plan }

fn empty_yard(map: Str) -> Yard { Plan { map }.build() }

// Every animal on the map is of this kind, and has this mind.
fn yard_of(kind: Kind, mind: Mind, map: Str) -> Yard {
  count = map.char_list().count(symbol => symbol.is_digit())
  Plan { map, animals: List.filled(count, (kind, mind)), scoops: 2, bull_faces: :right }.build()
}

fn Yard.trusts(self, sound: Sound) -> List<Int> {
  @animals.map(animal => Int(animal.mind.trust(sound)))
}

// Draws the yard as a plan would, for as far as `shape` goes.
fn Yard.drawn_like(self, shape: Str) -> Text {
  var lines = List<Text>()
  for y, row in shape.lines() {
    var line = ""
    for x in 0..row.size {
      spot = Spot { x, y }
      if @animals.find_where(animal => animal.at == spot) is some(index) {
        line.add_int(index + 1)
      } else if @bull?.at == spot {
        line.push('B')
      } else {
        line.push_char(if spot == @cook { '@' } else { @ground.at(spot).symbol })
      }
    }

    lines.push(line)
  }

  lines.join("\n")
}

// Returns the map after these moves, where every animal is of this kind and trusts the gong.
fn map_after(kind: Kind, map: Str, letters: Str) -> Text {
  after(yard_of(kind, Mind(gong: 5), map), letters).drawn_like(map)
}

test "the cook walks on grass, and not through a fence, the supper or the edge" {
  yard = empty_yard("@.#\n.S.")
  expect after(yard, "R").cook == Spot { x: 1, y: 0 }
  expect after(yard, each("RR", "RD", "U", "L")) fails :in_the_way
}

test "walking into a gate opens it, and she can shut it behind her" {
  yard = empty_yard("@+.")
  gate = Spot { x: 1, y: 0 }
  expect after(yard, "R").ground.at(gate) == :open_gate and after(yard, "R").cook == yard.cook
  expect after(yard, "RRRs").ground.at(gate) == :shut_gate
}

test "she can only shut an open gate that's beside her" {
  expect after(empty_yard("@+."), each("s", "RRs")) fails :no_gate_to_shut
}

test "she shuts every gate beside her at once, and none at a corner" {
  expect map_after(:goat, "///\n/@/\n///", "s") == "/+/\n+@+\n/+/"
}

test "a gate can't be shut on an animal" {
  yard = yard_of(:goat, Mind(gong: 1), "@/1")
  expect after(yard, "gs") fails :no_gate_to_shut
}

test "each sound is heard as far as its earshot, even through a fence" {
  (letter, gap) = each(("g", 7), ("w", 3), ("p", 1))
  yard = after(yard_of(:goat, Mind(), "@#{".".repeat(gap)}12"), letter)
  expect yard.animals.map(animal => animal.mind.heard is not none) == [true, false]
}

test "only an animal that reaches the feed learns from it" {
  expect after(yard_of(:goat, Mind(), "@123"), "gf").trusts(:gong) == [3, 3, 0]
  expect after(yard_of(:goat, Mind(), "2.@+1\n..#..\n..3.."), "gf").trusts(:gong) == [0, 3, 0]
}

test "food teaches nothing unless a sound came just before it" {
  expect after(yard_of(:goat, Mind(), "@.1"), each("f", "fg", "gRf")).trusts(:gong) == [0]
}

test "an animal that didn't hear a sound doesn't lose trust in it" {
  yard = yard_of(:goat, Mind(gong: 5, pail: 2), "@..12")
  expect after(yard, "pR").trusts(:pail) == [1, 2]
}

test "the feed runs out" {
  expect after(yard_of(:goat, Mind(), "@1"), "fff") fails :no_feed
}

test "animals run to the sound that they trust most, and to no other" {
  map = "@..12"
  yard = yard_of(:pig, Mind(gong: 2, whistle: 3), map)
  expect after(yard, "w").drawn_like(map) == "@12.."
  expect after(yard, each("g", "p")).drawn_like(map) == map
}

test "a favorite that fades gives way to the next" {
  yard = yard_of(:pig, Mind(gong: 1, whistle: 2), "@#..1")
  expect after(yard, "wwg").animals[0].mind.is_called()
  expect not after(yard, "www").animals[0].mind.is_called()
}

expect map_after(:goat, "@........12", "g") == "@1........2"
expect map_after(:goat, "@...\n....\n...1", "g") == "@...\n1...\n...."
expect map_after(:goat, "@.#1\n....", "g") == "@.#1\n...."
expect map_after(:goat, "..#1\n@...", "g") == "..#.\n@1.."

test "a shut gate stops a rush, and an open one doesn't" {
  kind = each(Kind.all)
  expect map_after(kind, "@.+.123", "g") == "@.+123."
  expect map_after(kind, "@./.123", "g") == "@123..."
}

test "the cook can squeeze past an animal" { expect map_after(:pig, "@1.", "RR") == ".1@" }

test "an animal that runs into the supper ruins it, and the yard is over" {
  yard = after(yard_of(:goat, Mind(gong: 1), "@gS1"), "g")
  expect yard.phase == :lost(:supper_ruined)
  expect after(yard, "R") fails :not_her_turn
}

test "the yard is won when every animal stops in its own pen" {
  expect after(yard_of(:goat, Mind(gong: 1), "@gg12"), "g").phase == :won
  expect after(yard_of(:goat, Mind(gong: 1), each("@g.12", "@gp12", "@.gg12")), "g").phase == :ready
}

test "it takes a herd to flatten a hedge" {
  expect map_after(:goat, "@..%.12", "g") == "@..%12."
  expect map_after(:goat, "@...%1.2.3", "g") == "@123,....."
  expect map_after(:pig, "@..%1", "g") == "@..%1"
  expect map_after(:pig, "@..%12", "g") == "@12,.."
}

test "an animal that wasn't called doesn't push" {
  animals: List<(Kind, Mind)> = [(:pig, Mind(gong: 1)), (:pig, Mind())]
  expect after(Plan { map: "@.%12", animals }.build(), "g").drawn_like("@.%12") == "@.%12"
}

test "the cook climbs a stile but not a hedge, and no animal follows her" {
  expect map_after(each(Kind.all), "123@s..", "RRRg") == ".123s.@"
  expect after(empty_yard("@%"), "R") fails :in_the_way
}

test "only geese swim, and only goats climb rocks" {
  kind = each(Kind.all)
  expect map_after(kind, "@.~1", "g") == if kind is :goose { "@1~." } else { "@.~1" }
  expect map_after(kind, "@.^1", "g") == if kind is :goat { "@1^." } else { "@.^1" }
  expect after(empty_yard(each("@~", "@^")), "R") fails :in_the_way
}

test "only a goose gets feed from across a pond" {
  kind = each(Kind.all)
  expect after(yard_of(kind, Mind(), "@~1"), "gf").trusts(:gong)
    == [if kind is :goose { 3 } else { 0 }]
}

test "a herd that runs over a treadmill raises the mill gates" {
  expect map_after(:goat, "@...XT123X", "g") == "@123xT...x"
  expect map_after(:goat, "@...XT12.X", "g") == "@...X12..X"
}

test "a herd that sets off from a treadmill turns it" {
  // The first call leaves one pig on the treadmill, and the second brings both.
  map = "@..#\n.#T1\n.2.X"
  yard = Plan { map, animals: [(:pig, Mind(gong: 5, whistle: 5)), (:pig, Mind(gong: 5))] }.build()
  expect after(yard, "RRwLLg").drawn_like(map) == "@1.#\n2#T.\n...x"
}

test "stragglers don't turn a treadmill" {
  expect map_after(:goat, "@...T12.3X", "g") == "@123T....X"
}

test "an animal that wasn't called doesn't help to turn a treadmill" {
  map = "@T1X\n#2##"
  (second, expected) = each((Mind(gong: 1), "@1.x\n#2##"), (Mind(), "@1.X\n#2##"))
  yard = Plan { map, animals: [(:pig, Mind(gong: 1)), (:pig, second)] }.build()
  expect after(yard, "g").drawn_like(map) == expected
}

test "a treadmill changes nothing but the mill gates" {
  expect map_after(:pig, "@T12X\n#+/S%\ngvps~\n^,Tx.", "g") == "@12.x\n#+/S%\ngvps~\n^,Tx."
}

test "the cook can't open a mill gate, or shut one" {
  expect after(empty_yard("@TX"), "RR") fails :in_the_way
  expect after(empty_yard("@x"), "s") fails :no_gate_to_shut
}

fn phase_after_moves(map: Str, letters: Str) -> Phase {
  after(yard_of(:pig, Mind(gong: 5), map), letters).phase
}

test "the bull charges at a noise that he hears, and turns round at the end of his lane" {
  expect map_after(:pig, "B...\n#..@", "p") == "B...\n#..@"
  expect map_after(:pig, "B...\n#..@", "w") == "...B\n#..@"
  expect map_after(:pig, "B...\n#..@", "ww") == "B...\n#..@"
}

test "a bull who turns round to face the cook gives her one move to leave his lane" {
  expect phase_after_moves("@B..\n....", each("p", "pD")) == :ready
  expect phase_after_moves("@B..\n....", "pR") == :lost(:cook_tossed)
}

test "a shut gate stops the bull, and an open one doesn't" {
  expect map_after(:pig, "B.+.S\n@", "g") == ".B+.S\n@"
  expect map_after(:pig, "B.X.S\n@", "g") == ".BX.S\n@"
  expect phase_after_moves("B./.S\n@", "g") == :lost(:supper_ruined)
}

test "the bull tosses a cook who steps into his lane, or opens a gate onto it" {
  expect phase_after_moves("B..\n..@", "U") == :lost(:cook_tossed)
  expect phase_after_moves("B.+@", "L") == :lost(:cook_tossed)
  expect phase_after_moves(".B.\n@..", "U") == :ready
}

test "a herd that rushes into his lane blocks the bull, and a lone animal doesn't" {
  blocked = after(yard_of(:pig, Mind(gong: 5), "##2#\n##1#\nB..S\n##@#"), "g")
  expect blocked.phase == :ready and blocked.feats == [:blocked_bull]
  expect blocked.bull == Bull { at: Spot { x: 1, y: 2 }, facing: :right }
  expect phase_after_moves("##1#\nB..S\n##@#", "g") == :lost(:animal_chased_off)
}

test "the cook can cross the lane behind a herd, or among them" {
  expect phase_after_moves("B.12.\n..@..", each("U", "RRU")) == :ready
}

test "nobody walks through the bull" {
  expect after(yard_of(:pig, Mind(), "@B"), "R") fails :in_the_way
  expect map_after(:pig, "1B#@", "g") == "1B#@"
}

test "penning the last animal doesn't win if the bull then gets the supper" {
  expect phase_after_moves("@p1\nB.S", "g") == :lost(:supper_ruined)
}

// Generated yards are small and crowded, so that herds, gates and the bull keep meeting.
type Cell = Int where 0 <= it < 30
type Stock = (Cell, Kind, Mind)

fn spot_of(cell: Cell) -> Spot { Spot { x: cell % 6, y: cell / 6 } }

fn crowded_yard(tiles: [(Cell, Tile)], stock: [Stock], bull: (Cell, Direction)?) -> Yard {
  var ground = Ground.fenced(), animals = List<Animal>(), taken: List<Cell> = [14]
  for cell in 0..30 { ground.put(spot_of(cell), :grass) }
  for (cell, tile) in tiles { ground.put(spot_of(cell), tile) }
  var placed: Bull? = none
  if bull is some((cell, facing)) and not taken.has(cell) {
    taken.push(cell)
    placed = Bull { at: spot_of(cell), facing }
  }

  for (cell, kind, mind) in stock {
    if taken.has(cell) { continue }
    taken.push(cell)
    animals.push(Animal { kind, mind, at: spot_of(cell) })
  }

  for cell in taken { ground.put(spot_of(cell), :grass) }
  Yard(ground, spot_of(14), animals, placed, 3)
}

fn expect_everyone_apart(yard: Yard) {
  var spots = yard.animals.map(animal => animal.at)
  if yard.bull is some(bull) { spots.push(bull.at) }
  expect Set.of(spots).size == spots.size
  if yard.phase is not :lost(_) {
    expect yard.animals.all(animal => yard.ground.at(animal.at).lets_in(animal.kind))
  }
}

// Each called animal has run until there's no free, open spot beside it that's nearer to the cook.
fn expect_rush_spent(yard: Yard) {
  for animal in yard.animals.filter(each_one => each_one.mind.is_called()) {
    for spot in Direction.all.filter_map(direction => animal.at.step(direction)) {
      is_nearer = 0 < spot.distance(yard.cook) < animal.at.distance(yard.cook)
      expect not is_nearer or yard.is_taken(spot) or not yard.ground.at(spot).lets_in(animal.kind)
    }
  }
}

test "in any yard, called animals run as far as they can, keep apart and come to rest" (
  tiles: List<(Cell, Tile)>,
  stock: List<Stock>,
  bull: (Cell, Direction)?,
  moves: List<Move>,
) {
  var yard = crowded_yard(tiles, stock, bull)
  for move in moves {
    yard.play(move) catch _ { continue }

    // Every beat of a rush brings someone nearer, or raises the gates, or is its last.
    var beats_left = yard.animals.sum(animal => animal.at.distance(yard.cook)) + 2 + grid.width
    while yard.is_in_motion() {
      was_rushing = yard.phase is :rushing(_)
      yard.beat()
      beats_left -= 1
      expect beats_left >= 0
      expect_everyone_apart(yard)
      if was_rushing and yard.phase is :ready | :charging | :won { expect_rush_spent(yard) }
    }
  }
}

// The claims about steps and gates are about one beat, so they don't cover skipping ahead.
test "in any yard, skipping to the end gives the same yard as watching each beat" (
  tiles: List<(Cell, Tile)>,
  stock: List<Stock>,
  bull: (Cell, Direction)?,
  moves: List<Move>,
) {
  var watched = crowded_yard(tiles, stock, bull)
  for move in moves {
    watched.play(move) catch _ { continue }
    var skipped = copy watched
    skipped.settle()
    while watched.is_in_motion() { watched.beat() }
    expect skipped == watched
  }
}
