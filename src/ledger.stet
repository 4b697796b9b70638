// The table of every animal's trust, which is always on the screen, and of what the bull can hear.
import extra/term_ui as ui
import extra/tui { Run, Style }
import ./animal { Animal }
import ./art
import ./grid { Spot }
import ./mind { Sound }
import ./yard { Bull, Yard }

pub const width = 33

const heading_and_key_rows = 3

pub fn show(yard: Yard) {
  var rows = List<List<Run>>()
  for index, animal in yard.animals { rows.push(animal_row(yard, animal, index)) }
  if yard.bull is some(bull) { rows.push(bull_row(yard, bull)) }

  // The height is fixed so that in a short terminal, whatever is below gives way first.
  ui.column(width: :fixed(width), height: :fixed(rows.size + heading_and_key_rows), () => {
    ui.label("Trust      gong whistle pail", style: Style { bold: true })
    for row in rows { ui.styled_text(row, wraps: false) }
    ui.label("[n] will follow  ? expects food", style: Style { dim: true })
    ui.label("♪ in earshot  * in reach of feed", style: Style { dim: true })
  })
}

fn animal_row(yard: Yard, animal: Animal, index: Size) -> List<Run> {
  var runs: List<Run> = [
    Run { text: art.tag(animal.kind, index), style: art.coat(animal.kind) },
    Run { text: " {animal.kind.name.pad_end(5)}" },
  ]
  for sound in Sound.all { runs.push(trust_cell(yard, animal, sound)) }
  runs.push(Run { text: if yard.can_reach_feed(animal) { " *" } else { "  " } })
  if yard.is_penned(animal) {
    runs.push(Run { text: " pen", style: Style { color: :green } })
  }

  runs
}

// His marks line up with the animals'.
fn bull_row(yard: Yard, bull: Bull) -> List<Run> {
  marks = Sound.all.map(sound => earshot_mark(yard, bull.at, sound).pad_start(6))
  [Run { text: "Bull", style: art.bull(bull.facing).style }, Run { text: " {marks.join("")}" }]
}

fn earshot_mark(yard: Yard, spot: Spot, sound: Sound) -> Text {
  if yard.is_in_earshot(spot, sound) { "♪" } else { " " }
}

fn trust_cell(yard: Yard, animal: Animal, sound: Sound) -> Run {
  trust = animal.mind.trust(sound)
  will_follow = animal.mind.will_follow(sound)
  is_expecting = animal.mind.heard == sound
  earshot = earshot_mark(yard, animal.at, sound)
  number = if will_follow { "[{trust}]" } else { " {trust} " }
  Run {
    text: " {earshot}{number}{if is_expecting { "?" } else { " " }}",
    style: Style { bold: will_follow, color: if is_expecting { :yellow } else { :usual } },
  }
}
