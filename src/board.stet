// Draws a yard from above.
import extra/term_ui as ui
import extra/tui { Frame }
import ./art { Sprite }
import ./grid { Spot }
import ./yard { Yard }

pub fn show(yard: Yard) {
  ui.canvas(:fixed(grid.width * art.spot_width), :fixed(grid.height), (edit frame) => {
    for y in 0..grid.height {
      for x in 0..grid.width {
        spot = Spot { x, y }
        draw(edit frame, spot, art.tile(yard.ground.at(spot)))
      }
    }

    if yard.bull is some(bull) {
      for spot in yard.bull_lane() {
        draw(edit frame, spot, art.lane(yard.ground.at(spot), bull.facing))
      }

      draw(edit frame, bull.at, art.bull(bull.facing))
    }

    draw(edit frame, yard.cook, art.cook())
    for index, animal in yard.animals {
      sprite = if animal.at == yard.cook {
        art.cook_beside(animal.kind, index)
      } else {
        art.animal(animal.kind, index)
      }

      draw(edit frame, animal.at, sprite)
    }
  })
}

fn draw(edit frame: Frame, spot: Spot, sprite: Sprite) {
  frame.put(spot.x * art.spot_width, spot.y, sprite.text, sprite.style)
}
