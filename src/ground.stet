// What a yard is made of, and who can stand where.
import ./animal { Kind }
import ./grid { Spot }

// `symbol` stands for the tile in a plan.
pub table Tile | symbol: Char {
  grass        | '.'
  fence        | '#'
  shut_gate    | '+'
  open_gate    | '/'
  supper       | 'S'
}

pub fn Tile.from_symbol(symbol: Char) -> Tile? {
  Tile.all.first_where(tile => tile.symbol == symbol)
}

pub table Tile.lets_cook_in(self) -> Bool {
  :grass or :open_gate            => true
  :fence or :shut_gate or :supper => false
}

pub table Tile.lets_in(self, kind: Kind) -> Bool {
  :grass or :open_gate            | _ => true
  :fence or :shut_gate or :supper | _ => false
}

pub type Ground { rows: [[Tile; grid.width]; grid.height] }

pub fn Ground.fenced() -> Ground { Ground { rows: [[Tile.fence; grid.width]; grid.height] } }

pub fn Ground.at(self, spot: Spot) -> Tile { @rows[spot.y][spot.x] }

pub fn Ground.put(edit self, spot: Spot, tile: Tile) { @rows[spot.y][spot.x] = tile }
