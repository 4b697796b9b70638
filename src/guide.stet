// What the game tells the player about how it works.
import extra/term_ui as ui
import extra/tui { Run, Style }
import ./art { Scale, Sprite }
import ./ground { Tile }
import ./mind { Sound, max_trust, trust_gained, trust_lost }
import ./yard { Yard }

// Wraps the text to fit the screen, in place of the line breaks that it was written with.
pub fn show_paragraph(text: Str, style: Style = Style {}) {
  ui.text(text.replace("\n", " "), style: style)
}

// At 80 by 24, these just fit under the tallest ledger, which is a row taller than the yard.
pub fn show_rules() {
  earshots = Sound.all.map(sound => "{sound.name} {sound.earshot}").join(", ")
  for rule in [
    "HEAR  Steps that a noise carries, through anything: {earshots}.",
    "LEARN Feed reaches 2 steps. An animal that hears a noise, and eats on your very",
    "      next move, gains {trust_gained} trust in it, up to {max_trust}. If it gets no food, it loses {trust_lost}.",
    "RUN   An animal runs to the noise that it trusts most (any of them, in a tie).",
    "      It closes its longer gap to you first, and stops when it can't gain.",
    "HERD  3 who touch (a pig is 2) flatten hedges, turn treadmills or stop the bull.",
    "BULL  He charges when he hears a noise, or your move leaves you in his lane.",
    "WIN   Have every kind in its own pen, with nobody in the supper.",
  ] {
    ui.label(rule)
  }
}

// Ends a row of keys, where every screen has room to spare.
pub fn save_notice(has_save_failed: Bool) -> List<Run> {
  if not has_save_failed { return [] }
  [Run { text: "Not saved", style: Style { color: :red, bold: true } }]
}

table caption(tile: Tile) -> Str? {
  :grass or :fence or :flat_hedge or :raised_gate => none
  :shut_gate => "shut gate"
  :open_gate => "open gate"
  :supper    => "supper"
  :goat_pen  => "goat pen"
  :goose_pen => "goose pen"
  :pig_pen   => "pig pen"
  :hedge     => "hedge"
  :stile     => "stile"
  :pond      => "pond"
  :rocks     => "rocks"
  :treadmill => "treadmill"
  :mill_gate => "mill gate"
}

// Names each thing that's in this yard, with as many to a row as fit.
pub fn show_legend(yard: Yard, scale: Scale, columns: Size) {
  var entries: List<(Sprite, Text)> = [(art.cook(), "you")]
  if yard.bull is some(bull) { entries.push((art.bull(bull.facing), "bull")) }
  for tile in Tile.all {
    if yard.ground.has(tile) and caption(tile) is some(name) {
      entries.push((art.tile(tile), name))
    }
  }

  var row = List<Run>()
  for (sprite, name) in entries {
    symbol = if scale is :large { sprite.large[1] } else { sprite.small }
    entry = [Run { text: symbol, style: sprite.style }, Run { text: " {name}  " }]
    if tui.row_width(row) + tui.row_width(entry) > columns {
      ui.styled_text(replace(edit row, []), wraps: false)
    }

    row.extend(entry)
  }

  ui.styled_text(row, wraps: false)
}
