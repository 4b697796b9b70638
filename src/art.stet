// How everything in a yard looks. Each thing has its own characters, so color is never needed.
import extra/tui { Style }
import ./animal { Kind }
import ./grid { Direction }
import ./ground { Tile }

// How many columns and rows a spot takes up.
pub table Scale | columns: Size | rows: Size {
  small         | 3             | 1
  large         | 5             | 2
}

pub data Sprite { small: Text, large: [Text; 2], style: Style }

// The numbers are from the terminal's palette of 256 colors. One with only 16 gets the nearest.
fn ink(color: u8, on: u8) -> Style { Style { color: :numbered(color), background: :numbered(on) } }

const turf: u8 = 22
const earth: u8 = 58
const shade: u8 = 234  // beyond earshot
const danger: u8 = 203

fn sprite(small: Str, top: Str, bottom: Str, style: Style) -> Sprite {
  Sprite { small, large: [top, bottom], style }
}

pub table tile(kind: Tile) -> Sprite {
  :grass       => sprite(` . `, `     `, `  .  `, ink(40, turf))
  :fence       => sprite(`###`, `═╪═╪═`, `═╪═╪═`, ink(137, 94))
  :shut_gate   => sprite(`[+]`, `[\ /]`, `[/ \]`, ink(16, 179))
  :open_gate   => sprite(`[ ]`, `[   ]`, `[   ]`, ink(179, earth))
  :supper      => sprite(`\_/`, ` ))) `, `\___/`, ink(160, 231))
  :goat_pen    => sprite(` gt`, `     `, ` goat`, ink(222, earth))
  :goose_pen   => sprite(` gs`, `     `, `goose`, ink(153, 60))
  :pig_pen     => sprite(` pg`, `     `, ` pig `, ink(219, 96))
  :hedge       => sprite(`%%%`, `%%%%%`, `%%%%%`, ink(22, 70))
  :flat_hedge  => sprite(`,.,`, `     `, `,.,.,`, ink(70, turf))
  :stile       => sprite(`=H=`, ` |-| `, ` |-| `, ink(230, 94))
  :pond        => sprite(`~~~`, `~ ~ ~`, ` ~ ~ `, ink(117, 24))
  :rocks       => sprite(`/^\`, ` /\  `, `/  \^`, ink(252, 240))
  :treadmill   => sprite(`(O)`, `>>>>>`, `(O=O)`, ink(16, 208))
  :mill_gate   => sprite(`|X|`, `|XXX|`, `|XXX|`, ink(16, 208))
  :raised_gate => sprite(`| |`, `|^^^|`, `|   |`, ink(208, earth))
}

// Open grass with a mark on it.
fn marked(mark: Str, style: Style) -> Sprite { sprite(" {mark} ", "     ", "  {mark}  ", style) }

// A tile while the player is looking at how far a noise would carry.
pub fn listening(kind: Tile, is_in_earshot: Bool) -> Sprite {
  if not is_in_earshot { return Sprite { ..tile(kind), style: ink(240, shade) } }
  if kind is :grass { marked("♪", ink(113, turf)) } else { tile(kind) }
}

pub fn cook() -> Sprite {
  sprite(" @ ", " (_) ", " -@- ", Style { ..ink(231, 27), bold: true })
}

table initials(kind: Kind) -> Str {
  :goat  => "Gt"
  :goose => "Gs"
  :pig   => "Pg"
}

// What an animal is called, in the yard, the ledger and the news.
pub fn tag(kind: Kind, index: Size) -> Text { "{initials(kind)}{index + 1}" }

pub table coat(kind: Kind) -> Style {
  :goat  => ink(16, 222)
  :goose => ink(16, 195)
  :pig   => ink(16, 219)
}

// The top row leaves room for the animal's number.
table face(kind: Kind) -> (Str, Str) {
  :goat  => (`)..(`, ` \/  `)
  :goose => (`<') `, ` (__>`)
  :pig   => (`^..^`, `(oo) `)
}

pub fn animal(kind: Kind, index: Size) -> Sprite {
  (top, bottom) = face(kind)
  sprite(tag(kind, index), "{top}{index + 1}", bottom, coat(kind))
}

// The cook, where she has squeezed in beside an animal.
pub fn cook_beside(kind: Kind, index: Size) -> Sprite {
  name = tag(kind, index)
  sprite("@{name.last_bytes(2)}", " {name} ", cook().large[1], cook().style)
}

table arrow(direction: Direction) -> Str {
  :up    => "↑"
  :down  => "↓"
  :left  => "←"
  :right => "→"
}

pub fn bull(facing: Direction) -> Sprite {
  way = arrow(facing)
  sprite("{way}B{way}", `\___/`, "(o{way}o)", Style { ..ink(231, 160), bold: true })
}

// A tile in the bull's lane.
pub fn lane(kind: Tile, facing: Direction) -> Sprite {
  style = ink(danger, 52)
  if kind is :grass { marked(arrow(facing), style) } else { Sprite { ..tile(kind), style } }
}

// A tile in the bull's lane, while the player is looking at how far a noise would carry.
pub fn listening_lane(kind: Tile, facing: Direction, is_in_earshot: Bool) -> Sprite {
  (plain, way) = (lane(kind, facing), arrow(facing))
  if not is_in_earshot { return Sprite { ..plain, style: ink(danger, shade) } }
  if kind is :grass { sprite("♪{way} ", "     ", " ♪{way}  ", plain.style) } else { plain }
}

test "every sprite fills its spot exactly" {
  (kind, ground) = (each(Kind.all), each(Tile.all))
  for drawn in [
    tile(ground),
    lane(ground, :up),
    listening_lane(ground, :up, true),
    cook(),
    bull(:up),
    animal(kind, 8),
    cook_beside(kind, 8),
  ] {
    expect tui.display_width(drawn.small) == Scale.small.columns
    expect drawn.large.all(row => tui.display_width(row) == Scale.large.columns)
  }
}
