// How everything in a yard looks. Each thing has its own characters, so color is never needed.
import extra/tui { Color, Style }
import ./animal { Kind }
import ./grid { Direction }
import ./ground { Tile }

// A spot is this many columns wide.
pub const spot_width = 3

pub data Sprite { text: Text, style: Style }

// The numbers are from the terminal's palette of 256 colors.
fn ink(color: u8, on: u8) -> Style { Style { color: :numbered(color), background: :numbered(on) } }

const turf: u8 = 22
const earth: u8 = 58

pub fn tile(kind: Tile) -> Sprite {
  match kind {
    :grass => Sprite { text: " . ", style: ink(28, turf) }
    :fence => Sprite { text: "###", style: ink(137, 94) }
    :shut_gate => Sprite { text: "[+]", style: ink(16, 179) }
    :open_gate => Sprite { text: "[ ]", style: ink(179, earth) }
    :supper => Sprite { text: "\\_/", style: ink(160, 231) }
    :goat_pen => Sprite { text: " gt", style: ink(222, earth) }
    :goose_pen => Sprite { text: " gs", style: ink(153, 60) }
    :pig_pen => Sprite { text: " pg", style: ink(218, 95) }
    :hedge => Sprite { text: "%%%", style: ink(22, 70) }
    :flat_hedge => Sprite { text: ",.,", style: ink(70, turf) }
    :stile => Sprite { text: "=H=", style: ink(230, 94) }
    :pond => Sprite { text: "~~~", style: ink(117, 24) }
    :rocks => Sprite { text: "/^\\", style: ink(252, 240) }
    :treadmill => Sprite { text: "(O)", style: ink(16, 208) }
    :mill_gate => Sprite { text: "|X|", style: ink(16, 208) }
    :raised_gate => Sprite { text: "| |", style: ink(208, earth) }
  }
}

pub fn cook() -> Sprite {
  Sprite { text: " @ ", style: Style { ..ink(231, 27), bold: true } }
}

table initials(kind: Kind) -> Str {
  :goat  => "Gt"
  :goose => "Gs"
  :pig   => "Pg"
}

// What an animal is called, in the yard, the ledger and the news.
pub fn tag(kind: Kind, index: Size) -> Text { "{initials(kind)}{index + 1}" }

pub table coat(kind: Kind) -> Style {
  :goat  => ink(16, 222)
  :goose => ink(16, 195)
  :pig   => ink(16, 218)
}

pub fn animal(kind: Kind, index: Size) -> Sprite {
  Sprite { text: tag(kind, index), style: coat(kind) }
}

// The cook, where she has squeezed in beside an animal.
pub fn cook_beside(kind: Kind, index: Size) -> Sprite {
  Sprite { text: "@{tag(kind, index).last_bytes(2)}", style: cook().style }
}

table arrow(direction: Direction) -> Str {
  :up    => "↑"
  :down  => "↓"
  :left  => "←"
  :right => "→"
}

pub fn bull(facing: Direction) -> Sprite {
  Sprite { text: "{arrow(facing)}B{arrow(facing)}", style: Style { ..ink(231, 160), bold: true } }
}

// A tile in the bull's lane.
pub fn lane(kind: Tile, facing: Direction) -> Sprite {
  Sprite {
    text: if kind is :grass { " {arrow(facing)} " } else { tile(kind).text },
    style: ink(203, 52),
  }
}

// A tile while the player is looking at how far a noise would carry.
pub fn listening(kind: Tile, is_in_earshot: Bool) -> Sprite {
  plain = tile(kind)
  if not is_in_earshot { return Sprite { ..plain, style: ink(240, 234) } }
  if kind is :grass { Sprite { text: " ♪ ", style: ink(113, turf) } } else { plain }
}
