// Draws a yard from above.
import extra/term_ui as ui
import extra/tui { Frame }
import ./art { Scale, Sprite }
import ./grid { Spot }
import ./mind { Sound }
import ./yard { Yard }

// If there's a `previewed` sound, the ground beyond its earshot is grayed out.
pub fn show(yard: Yard, scale: Scale, previewed: Sound?) {
  ui.canvas(:fixed(grid.width * scale.columns), :fixed(grid.height * scale.rows), (edit frame) => {
    lane = yard.bull_lane()
    for y in 0..grid.height {
      for x in 0..grid.width {
        spot = Spot { x, y }
        draw(
          edit frame,
          scale,
          spot,
          figure_at(yard, spot) else ground_at(yard, spot, lane, previewed),
        )
      }
    }
  })
}

fn figure_at(yard: Yard, spot: Spot) -> Sprite? {
  if yard.animals.find_where(animal => animal.at == spot) is some(index) {
    kind = yard.animals[index].kind
    return if spot == yard.cook { art.cook_beside(kind, index) } else { art.animal(kind, index) }
  }

  if yard.bull is some(bull) and bull.at == spot { return art.bull(bull.facing) }
  if spot == yard.cook { art.cook() } else { none }
}

fn ground_at(yard: Yard, spot: Spot, lane: [Spot], previewed: Sound?) -> Sprite {
  tile = yard.ground.at(spot)
  if yard.bull is some(bull) and lane.has(spot) {
    sound = previewed else return art.lane(tile, bull.facing)
    return art.listening_lane(tile, bull.facing, yard.is_in_earshot(spot, sound))
  }

  sound = previewed else return art.tile(tile)
  art.listening(tile, yard.is_in_earshot(spot, sound))
}

fn draw(edit frame: Frame, scale: Scale, spot: Spot, sprite: Sprite) {
  (left, top) = (spot.x * scale.columns, spot.y * scale.rows)
  match scale {
    :small => frame.put(left, top, sprite.small, sprite.style)
    :large => for row, text in sprite.large { frame.put(left, top + row, text, sprite.style) }
  }
}
