import ./animal { Kind }
import ./grid { Direction }
import ./ground { Tile }
import ./helpers { after }
import ./mind { Mind }
import ./plan { Plan }
import ./widgets { render }

fn frame_of(yard: Yard, scale: Scale, previewed: Sound?) -> Frame {
  render(:board(yard, scale, previewed), grid.width * scale.columns, grid.height * scale.rows)
}

// Returns the text of the first `spots` spots of the top row, as it would look without color.
fn top_row(yard: Yard, scale: Scale, spots: Size, previewed: Sound? = none) -> List<Text> {
  frame_of(yard, scale, previewed).text().lines()[..scale.rows].map(line => {
    line.char_list()[..spots * scale.columns].map(symbol => "{symbol}").join("")
  })
}

// Draws the tile at the top left, with the cook below it.
fn look_of(tile: Tile, scale: Scale, previewed: Sound? = none) -> List<Text> {
  top_row(Plan { map: "{tile.symbol}\n@" }.build(), scale, 1, previewed)
}

test "no two things look alike, even without color" {
  scale = each(Scale.all)
  var looks = Tile.all.map(tile => look_of(tile, scale))
  looks.push(top_row(Plan { map: "@" }.build(), scale, 1))
  for facing in Direction.all {
    looks.push(top_row(Plan { map: "B\n.@", bull_faces: facing }.build(), scale, 1))
  }

  for kind in Kind.all {
    yard = Plan { map: "1@", animals: [(kind, Mind())] }.build()
    looks.push(top_row(yard, scale, 1))
    looks.push(top_row(after(yard, "L"), scale, 1))
  }

  expect Set.of(looks).size == looks.size
}

test "a gate that's shut is barred, and one that's open has a gap" {
  yard = Plan { map: "+/Xx@" }.build()
  expect top_row(yard, :small, 4) == ["[+][ ]|X|| |"]
  expect top_row(yard, :large, 4) == [`[\ /][   ]|XXX||^^^|`, `[/ \][   ]|XXX||   |`]
}

test "each pen has its own kind's name" {
  yard = Plan { map: "gvp@" }.build()
  expect top_row(yard, :small, 3) == [" gt gs pg"]
  expect top_row(yard, :large, 3)[1] == " goatgoose pig "
}

test "everyone is drawn where they stand, by the number that they have in the ledger" {
  animals: List<(Kind, Mind)> = [(:goat, Mind()), (:goose, Mind()), (:pig, Mind())]
  yard = Plan { map: "3.1@2B", animals }.build()
  expect top_row(yard, :small, 6) == ["Pg3 . Gt1 @ Gs2↓B↓"]
  expect top_row(after(yard, "R"), :small, 6) == ["Pg3 . Gt1 . @s2↓B↓"]
  expect top_row(yard, :large, 6)
    == [`^..^3     )..(1 (_) <') 2\___/`, `(oo)   .   \/   -@-  (__>(o↓o)`]
}

test "the bull's lane is marked as far as he could run, and hides no gate" {
  (facing, expected) = each(
    (Direction.right, " . [+] . →B→ → [ ] → ### . "),
    (Direction.left, " . [+] ← ←B← . [ ] . ### . "),
    (Direction.up, " . [+] . ↑B↑ . [ ] . ### . "),
  )
  expect top_row(Plan { map: ".+.B./.#.\n@", bull_faces: facing }.build(), :small, 9) == [expected]
}

test "a noise's earshot is marked as far as it carries" {
  (sound, steps) = each((Sound.gong, 9), (Sound.whistle, 5), (Sound.pail, 3))
  expect top_row(Plan { map: "@.........." }.build(), :small, 11, sound)
    == [" @ {" ♪ ".repeat(steps)}{" . ".repeat(10 - steps)}"]
}

test "a noise's earshot is marked in the bull's lane too" {
  yard = Plan { map: "B....\n....@", bull_faces: :right }.build()
  expect top_row(yard, :small, 5, :pail) == ["→B→ → ♪→ ♪→ ♪→ "]
}

test "showing earshot hides nothing but grass" {
  (tile, scale) = (each(Tile.all), each(Scale.all))
  expect (look_of(tile, scale, :pail) == look_of(tile, scale)) == (tile is not :grass)
}

test "any ground shows whether it's in earshot, and still shows whether it's in the bull's lane" {
  (tile, scale) = (each(Tile.all), each(Scale.all))
  var styles = List<tui.Style>(), texts = Set<List<Text>>()
  for facing in [Direction.left, Direction.right] {
    yard = Plan { map: "{tile.symbol}B\n...@", bull_faces: facing }.build()
    for sound in [Sound.whistle, Sound.pail] {
      styles.push_unique(frame_of(yard, scale, sound).runs()[0][0].style)
      texts.add(top_row(yard, scale, 1, sound))
    }
  }

  expect styles.size == if tile.is_open() { 4 } else { 2 }
  expect texts.size == if tile is :grass { 4 } else { 1 }
}
