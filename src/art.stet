// How everything in a yard looks. Each thing has its own characters, so color is never needed.
import extra/tui { Color, Style }
import ./ground { Tile }

// A spot is this many columns wide.
pub const spot_width = 3

pub data Sprite { text: Str, style: Style }

// The numbers are from the terminal's palette of 256 colors.
fn ink(color: u8, on: u8) -> Style { Style { color: :numbered(color), background: :numbered(on) } }

const turf: u8 = 22
const earth: u8 = 58

pub fn tile(kind: Tile) -> Sprite {
  match kind {
    :grass => Sprite { text: " . ", style: ink(28, turf) }
    :fence => Sprite { text: "###", style: ink(137, 94) }
    :shut_gate => Sprite { text: "[+]", style: ink(16, 179) }
    :open_gate => Sprite { text: "[ ]", style: ink(179, earth) }
    :supper => Sprite { text: "\\_/", style: ink(160, 231) }
    :goat_pen => Sprite { text: " gt", style: ink(222, earth) }
    :goose_pen => Sprite { text: " gs", style: ink(153, 60) }
    :pig_pen => Sprite { text: " pg", style: ink(218, 95) }
  }
}

pub fn cook() -> Sprite {
  Sprite { text: " @ ", style: Style { ..ink(231, 27), bold: true } }
}
