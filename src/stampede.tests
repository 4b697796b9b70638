// The claims say what each animal may do in a beat. What they leave open is how a crowd sorts
// itself out: who steps first, and who is still in the herd when its turn at a hedge comes. This
// checks that against a plain model, which is written from README.md and NOTES.md and shares no
// rule with the game.
import random
import ./animal { Animal, Kind }
import ./grid { Spot }
import ./ground { Ground, Tile }
import ./mind { Mind }
import ./yard { Feat, Yard }

data Beast { kind: Kind, x: Int, y: Int, is_called: Bool }

// `tiles` has a plan's symbol for each spot that isn't fence.
data Model { tiles: Map<(Int, Int), Char>, cook: (Int, Int), beasts: List<Beast>, feats: Set<Feat> }

fn Model.tile(self, x: Int, y: Int) -> Char { @tiles.get((x, y)) else '#' }

fn Model.gap(self, beast: Beast) -> Int { (beast.x - @cook.0).abs() + (beast.y - @cook.1).abs() }

fn Model.has_herd_around(self, start: Size) -> Bool {
  var members: List<Size> = [start], next = 0
  while members.get(next) is some(index) {
    member = @beasts[index]
    for other, beast in @beasts {
      if beast.is_called and max((beast.x - member.x).abs(), (beast.y - member.y).abs()) == 1 {
        members.push_unique(other)
      }
    }

    next += 1
  }

  members.size + members.count(index => @beasts[index].kind is :pig) >= 3
}

fn Model.can_enter(self, index: Size, x: Int, y: Int) -> Bool {
  if (x, y) == @cook or @beasts.any(beast => beast.x == x and beast.y == y) { return false }
  match @tile(x, y) {
    '#' | '+' | 'X' | 's' => false
    '~' => @beasts[index].kind is :goose
    '^' => @beasts[index].kind is :goat
    '%' => @has_herd_around(index)
    else => true
  }
}

fn Model.step(edit self, index: Size) {
  beast = copy @beasts[index]
  (across, down) = (@cook.0 - beast.x, @cook.1 - beast.y)
  var ways = [(beast.x + across.sign(), beast.y), (beast.x, beast.y + down.sign())]
  if down.abs() > across.abs() { ways.reverse() }
  (x, y) = ways.first_where(way => @can_enter(index, way.0, way.1)) else return
  @beasts[index] = Beast { ..beast, x, y }
  if @tile(x, y) == '%' {
    @tiles[(x, y)] = ','
    @feats.add(:flattened_hedge)
  }
}

// Returns whether any gate rose.
fn Model.work_mill(edit self) -> Bool {
  is_turning = any index in 0..@beasts.size {
    beast = @beasts[index]
    beast.is_called and @tile(beast.x, beast.y) == 'T' and @has_herd_around(index)
  }

  gates = @tiles.keys().filter(place => @tiles.get(place) == 'X')
  if not is_turning or gates.is_empty() { return false }
  for place in gates { @tiles[place] = 'x' }
  @feats.add(:turned_treadmill)
  true
}

fn Model.beat(edit self) {
  if @work_mill() { return }
  var queue = List<(Int, Size)>()
  for index, beast in @beasts {
    if beast.is_called { queue.push((@gap(beast), index)) }
  }

  queue.sort()
  for (_, index) in queue { @step(index) }
  _ = @work_mill()
}

// In these yards the gong reaches everyone, and nobody trusts any other sound.
fn model_of(yard: Yard) -> Model {
  var tiles = Map<(Int, Int), Char>()
  for spot in field() { tiles[(spot.x, spot.y)] = yard.ground.at(spot).symbol }
  beasts = yard.animals.map(animal => Beast {
    kind: animal.kind,
    x: animal.at.x,
    y: animal.at.y,
    is_called: animal.mind.trust(:gong) > 0,
  })

  Model { tiles, cook: (yard.cook.x, yard.cook.y), beasts, feats: Set.of(yard.feats) }
}

fn field() -> List<Spot> {
  List.filled_by(30, cell => Spot { x: cell % 6, y: cell / 6 })
}

// Most of the animals are called, and much of the ground is hedge or treadmill, so that herds
// matter.
fn busy_yard(edit rng: random.Rng) -> Yard {
  symbols = "......%%%%TTTTXX+/#~^sS".char_list()
  var ground = Ground.fenced(), spots = field(), animals = List<Animal>()
  rng.shuffle(edit spots)
  count = rng.between(2, 9)
  for index, spot in spots {
    symbol = if index <= count { '.' } else { symbols[rng.below(symbols.size)] }
    ground.put(spot, Tile.from_symbol(symbol) else panic("{symbol} is a tile"))
  }

  for at in spots[1..count + 1] {
    animals.push(Animal { kind: Kind.all[rng.below(3)], at, mind: Mind(gong: rng.below(4)) })
  }

  Yard(ground, spots[0], animals, none, 0)
}

test "a crowd rushes as a plain model does, beat by beat" (seed: u64) {
  var rng = random.new(seed)
  for _ in 0..10 {
    var yard = busy_yard(edit rng), model = model_of(yard)
    yard.play(:call(:gong))
    while yard.is_in_motion() {
      yard.beat()
      model.beat()
      expect model_of(yard) == model and yard.feats.size == model.feats.size
    }
  }
}
