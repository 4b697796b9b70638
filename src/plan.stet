// Builds a yard from a drawing of it.
import ./animal { Animal, Kind }
import ./grid { Column, Direction, Row, Spot }
import ./ground { Ground, Tile }
import ./mind { Mind }
import ./yard { Bull, Yard }

pub data Plan {
  // This has a tile's symbol for each spot, or else @ for the cook, B for the bull or an animal's
  // number, and they start on grass. Whatever it leaves out, to the right or below, is fence.
  map: Text,
  animals: List<(Kind, Mind)> = [],  // numbered from 1
  scoops: Size = 0,
  bull_faces: Direction = :down,
}

pub type BadPlan = too_large | unknown_symbol(Char) | needs_exactly_one(Char)

pub fn Plan.build(self) -> Yard {
  var ground = Ground.fenced()
  animal_symbols = "123456789".char_list()
  if @animals.size > animal_symbols.size { fail BadPlan.too_large }
  for (spot, symbol) in @symbols() {
    is_standing = symbol is '@' | 'B' or animal_symbols[..@animals.size].has(symbol)
    tile = if is_standing { Tile.grass } else { Tile.from_symbol(symbol) }
    ground.put(spot, tile else fail BadPlan.unknown_symbol(symbol))
  }

  var animals = List<Animal>()
  for index, (kind, mind) in @animals {
    animals.push(Animal { kind, mind, at: @find(animal_symbols[index]) })
  }

  bull: Bull? = if @map.has('B') { Bull { at: @find('B'), facing: @bull_faces } } else { none }
  Yard(ground, @find('@'), animals, bull, @scoops)
}

fn Plan.symbols(self) -> List<(Spot, Char)> {
  var symbols = List<(Spot, Char)>()
  for y, line in @map.lines() {
    for x, symbol in line.char_list() {
      (some(column), some(row)) = (Column.of(x), Row.of(y)) else fail BadPlan.too_large
      symbols.push((Spot { x: column, y: row }, symbol))
    }
  }

  symbols
}

fn Plan.find(self, wanted: Char) -> Spot {
  found = @symbols().filter(((_, symbol)) => symbol == wanted)
  [(spot, _)] = found else fail BadPlan.needs_exactly_one(wanted)
  spot
}

expect Plan { map: "..\n.@" }.build().cook == Spot { x: 1, y: 1 }
expect Plan { map: "@1" }.build() fails :unknown_symbol('1')
expect Plan { map: "@@" }.build() fails :needs_exactly_one('@')
expect Plan { map: "@", animals: [(:pig, Mind())] }.build() fails :needs_exactly_one('1')
expect Plan { map: "@..............." }.build() fails :too_large
