// What a yard is made of, and who can stand where.
import ./animal { Kind }
import ./grid { Spot }

// `symbol` stands for the tile in a plan.
pub table Tile | symbol: Char {
  grass        | '.'
  fence        | '#'
  shut_gate    | '+'
  open_gate    | '/'
  supper       | 'S'
  goat_pen     | 'g'
  goose_pen    | 'v'
  pig_pen      | 'p'
  hedge        | '%'
  flat_hedge   | ','
  stile        | 's'
  pond         | '~'
  rocks        | '^'
  treadmill    | 'T'
  mill_gate    | 'X'
  raised_gate  | 'x'
}

pub fn Tile.from_symbol(symbol: Char) -> Tile? {
  Tile.all.first_where(tile => tile.symbol == symbol)
}

pub table pen_of(kind: Kind) -> Tile {
  :goat  => :goat_pen
  :goose => :goose_pen
  :pig   => :pig_pen
}

// Whether anyone at all can stand here.
pub table Tile.is_open(self) -> Bool {
  :grass or :open_gate or :flat_hedge       => true
  :goat_pen or :goose_pen or :pig_pen       => true
  :fence or :shut_gate or :supper or :hedge => false
  :treadmill or :raised_gate                => true
  :mill_gate                                => false
  :stile or :pond or :rocks                 => false
}

pub fn Tile.lets_cook_in(self) -> Bool { @is_open() or self is :stile }

pub fn Tile.lets_in(self, kind: Kind) -> Bool {
  match self {
    :pond => kind is :goose
    :rocks => kind is :goat
    else => @is_open()
  }
}

pub type Ground { rows: [[Tile; grid.width]; grid.height] }

pub fn Ground.fenced() -> Ground { Ground { rows: [[Tile.fence; grid.width]; grid.height] } }

pub fn Ground.at(self, spot: Spot) -> Tile { @rows[spot.y][spot.x] }

pub fn Ground.has(self, tile: Tile) -> Bool {
  claim result == any spot: Spot { @at(spot) == tile }

  proof {
    if @rows.find_where(row => row.has(tile)) is some(y) and @rows[y].find(tile) is some(x) {
      is_found_at(self, Spot { x, y }, tile)
    }
  }

  @rows.any(row => row.has(tile))
}

pub fn Ground.put(edit self, spot: Spot, tile: Tile) { @rows[spot.y][spot.x] = tile }

// Returns whether there were any to raise.
pub fn Ground.raise_mill_gates(edit self) -> Bool {
  claim every spot: Spot { @at(spot) == raised((old self).at(spot)) }
  claim result == any spot: Spot { (old self).at(spot) is :mill_gate }

  had_any = @has(:mill_gate)
  for y in 0..grid.height {
    for x in 0..grid.width {
      invariant is_raised_before(old self, self, x, y)

      if @rows[y][x] is :mill_gate { @rows[y][x] = :raised_gate }
    }
  }

  had_any
}

spec fn raised(tile: Tile) -> Tile {
  if tile is :mill_gate { :raised_gate } else { tile }
}

spec fn is_raised_before(was: Ground, now: Ground, x: Int, y: Int) -> Bool {
  every spot: Spot {
    now.at(spot)
      == if spot.y < y or (spot.y == y and spot.x < x) {
        raised(was.at(spot))
      } else {
        was.at(spot)
      }
  }
}

proof fn is_found_at(ground: Ground, found: Spot, tile: Tile) {
  require ground.at(found) == tile
  claim any spot: Spot { ground.at(spot) == tile }
}
