// Builds a yard from a drawing of it.
import ./grid { Column, Row, Spot }
import ./ground { Ground, Tile }
import ./yard { Yard }

// `map` has a tile's symbol for each spot, or @ for the cook, who starts on grass. Whatever it
// leaves out, to the right or below, is fence.
pub data Plan { map: Text }

pub type BadPlan = too_large | unknown_symbol(Char) | needs_one_cook

pub fn Plan.build(self) -> Yard {
  var ground = Ground.fenced(), cooks = List<Spot>()
  for y, line in @map.lines() {
    for x, symbol in line.char_list() {
      (some(column), some(row)) = (Column.of(x), Row.of(y)) else fail BadPlan.too_large
      spot = Spot { x: column, y: row }
      ground.put(spot, :grass)
      match symbol {
        '@' => cooks.push(spot)
        else => ground.put(spot, Tile.from_symbol(symbol) else fail BadPlan.unknown_symbol(symbol))
      }
    }
  }

  [cook] = cooks else fail BadPlan.needs_one_cook
  Yard(ground, cook)
}

expect Plan { map: "..\n.@" }.build().cook == Spot { x: 1, y: 1 }
expect Plan { map: "@?" }.build() fails :unknown_symbol('?')
expect Plan { map: "@@" }.build() fails :needs_one_cook
expect Plan { map: "@..............." }.build() fails :too_large
