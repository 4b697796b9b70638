// Draws one piece of the screen by itself, with no terminal.
import extra/term_ui as ui
import extra/tui { Frame }
import ./art { Scale }
import ./board
import ./guide
import ./ledger
import ./mind { Sound }
import ./yard { Yard }

// These are cases because a closure wouldn't see the View that `render` provides.
pub type Widget = board(Yard, Scale, previewed: Sound?) | ledger(Yard) | legend(Yard, Scale) | rules

pub fn render(widget: Widget, columns: Size, rows: Size) -> Frame {
  var session = ui.Session.new((columns, rows))
  session.render((edit provider) => with ui.View = edit provider {
    match widget {
      :board(yard, scale, previewed) => board.show(yard, scale, previewed)
      :ledger(yard) => ledger.show(yard)
      :legend(yard, scale) => guide.show_legend(yard, scale, columns)
      :rules => guide.show_rules()
    }
  })
}
