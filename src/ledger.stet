// The table of every animal's trust, which is always on the screen.
import extra/term_ui as ui
import extra/tui { Run, Style }
import ./animal { Animal }
import ./art
import ./mind { Sound }
import ./yard { Yard }

pub const width = 33

const rows_of_text = 3  // the heading, and the key to the marks

pub fn show(yard: Yard) {
  // The height is fixed so that in a short terminal, whatever is below gives way first.
  ui.column(width: :fixed(width), height: :fixed(yard.animals.size + rows_of_text), () => {
    ui.label("Trust      gong whistle pail", style: Style { bold: true })
    for index, animal in yard.animals { ui.styled_text(row(yard, animal, index), wraps: false) }
    ui.label("[n] will follow  ? expects food", style: Style { dim: true })
    ui.label("♪ in earshot  * in reach of feed", style: Style { dim: true })
  })
}

fn row(yard: Yard, animal: Animal, index: Size) -> List<Run> {
  var runs: List<Run> = [
    Run { text: art.tag(animal.kind, index), style: art.coat(animal.kind) },
    Run { text: " {animal.kind.name.pad_end(5)}" },
  ]
  for sound in Sound.all { runs.push(trust_cell(yard, animal, sound)) }
  runs.push(Run { text: if yard.can_reach_feed(animal) { " *" } else { "  " } })
  if yard.is_penned(animal) {
    runs.push(Run { text: " pen", style: Style { color: :green } })
  }

  runs
}

fn trust_cell(yard: Yard, animal: Animal, sound: Sound) -> Run {
  trust = animal.mind.trust(sound)
  will_follow = animal.mind.will_follow(sound)
  is_expecting = animal.mind.heard == sound
  earshot = if yard.is_in_earshot(animal.at, sound) { "♪" } else { " " }
  number = if will_follow { "[{trust}]" } else { " {trust} " }
  Run {
    text: " {earshot}{number}{if is_expecting { "?" } else { " " }}",
    style: Style { bold: will_follow, color: if is_expecting { :yellow } else { :usual } },
  }
}
