// Draws a yard from above.
import extra/term_ui as ui
import extra/tui { Frame }
import ./art { Sprite }
import ./grid { Spot }
import ./mind { Sound }
import ./yard { Yard }

// If there's a `previewed` sound, the ground beyond its earshot is grayed out.
pub fn show(yard: Yard, previewed: Sound?) {
  ui.canvas(:fixed(grid.width * art.spot_width), :fixed(grid.height), (edit frame) => {
    for y in 0..grid.height {
      for x in 0..grid.width {
        spot = Spot { x, y }
        tile = yard.ground.at(spot)
        draw(edit frame, spot, match previewed {
          some(sound) => art.listening(tile, yard.is_in_earshot(spot, sound))
          none => art.tile(tile)
        })
      }
    }

    if yard.bull is some(bull) {
      for spot in yard.bull_lane() {
        draw(edit frame, spot, art.lane(yard.ground.at(spot), bull.facing))
      }

      draw(edit frame, bull.at, art.bull(bull.facing))
    }

    draw(edit frame, yard.cook, art.cook())
    for index, animal in yard.animals {
      sprite = if animal.at == yard.cook {
        art.cook_beside(animal.kind, index)
      } else {
        art.animal(animal.kind, index)
      }

      draw(edit frame, animal.at, sprite)
    }
  })
}

fn draw(edit frame: Frame, spot: Spot, sprite: Sprite) {
  frame.put(spot.x * art.spot_width, spot.y, sprite.text, sprite.style)
}
