// Places in a yard, and the steps between them.

// Every yard has this size, which fits an 80-column terminal beside the trust ledger.
pub const width = 15
pub const height = 9

pub type Column = Int where 0 <= it < width
pub type Row = Int where 0 <= it < height

// The top left corner is (0, 0).
pub data Spot { x: Column, y: Row }

pub table Direction | dx: Int | dy: Int {
  up                | 0       | -1
  down              | 0       | 1
  left              | -1      | 0
  right             | 1       | 0
}

pub table Direction.opposite(self) -> Direction {
  :up    => :down
  :down  => :up
  :left  => :right
  :right => :left
}

claim every direction: Direction {
  direction.opposite().dx == -direction.dx and direction.opposite().dy == -direction.dy
}

// Returns none at the yard's edge.
pub fn Spot.step(self, direction: Direction) -> Spot? {
  Spot { x: try Column.of(@x + direction.dx), y: try Row.of(@y + direction.dy) }
}

// Counts steps along rows and columns, whatever is in the way.
pub fn Spot.distance(self, other: Spot) -> Int { (@x - other.x).abs() + (@y - other.y).abs() }

pub fn Spot.touches(self, other: Spot) -> Bool {
  (@x - other.x).abs() <= 1 and (@y - other.y).abs() <= 1
}

// Returns the directions that lead nearer to `goal`, beginning with the one that has further to go.
// In a tie, left or right comes first.
pub fn Spot.directions_to(self, goal: Spot) -> List<Direction> {
  (across, down) = (goal.x - @x, goal.y - @y)
  sideways: List<Direction> = if across < 0 { [:left] } else if across > 0 { [:right] } else { [] }
  upright: List<Direction> = if down < 0 { [:up] } else if down > 0 { [:down] } else { [] }
  if across.abs() >= down.abs() { sideways + upright } else { upright + sideways }
}

expect Spot { x: 3, y: 4 }.directions_to(Spot { x: 5, y: 1 }) == [:up, :right]
expect Spot { x: 3, y: 4 }.directions_to(Spot { x: 2, y: 5 }) == [:left, :down]
expect Spot { x: 3, y: 4 }.step(:up) == Spot { x: 3, y: 3 }
expect Spot { x: 0, y: 4 }.step(:left) is none
expect Spot { x: 3, y: 4 }.distance(Spot { x: 5, y: 1 }) == 5
