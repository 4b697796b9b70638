// What each key does.
part of view

const move_keys: List<(Key, Move)> = [
  (:up, :walk(:up)),
  (:down, :walk(:down)),
  (:left, :walk(:left)),
  (:right, :walk(:right)),
  (:char('s'), :shut_gates),
  (:char('g'), :call(:gong)),
  (:char('w'), :call(:whistle)),
  (:char('p'), :call(:pail)),
  (:char('f'), :feed),
]

// A key goes to the first handler that takes it. So Ctrl-Z lets a rush run on, while q skips it as
// other keys do.
fn handle_keys(edit screen: Screen) {
  // Left to term_ui, Ctrl-Z would suspend the game before main could save.
  if ui.is_pressed(:char('z'), mods: :ctrl) { stop_view(edit screen, :suspend) }

  match screen.page {
    :menu(selected) => handle_menu_keys(edit screen, selected)
    :yard => handle_yard_keys(edit screen)
    :replay(_) => handle_replay_keys(edit screen)
  }

  if ui.is_pressed(:char('q')) { stop_view(edit screen, :quit) }
}

fn stop_view(edit screen: Screen, stop: Stop) {
  screen.stop_asked = stop
  ui.quit()
}

// The menu's list takes the arrows itself.
fn handle_menu_keys(edit screen: Screen, selected: LevelIndex) {
  if ui.is_pressed(:enter) { screen.enter(selected) }
  if ui.is_pressed(:char('v')) { screen.open_replay(selected) }
}

fn handle_yard_keys(edit screen: Screen) {
  for (key, move) in move_keys {
    if ui.is_pressed(key) { screen.app.play(move) }
    if move is :walk(direction) and ui.is_pressed(key, mods: :shift) {
      screen.app.stride(direction)
    }
  }

  if ui.is_pressed(:char('u')) { screen.app.undo() }
  if ui.is_pressed(:char('r')) { screen.app.restart() }
  if ui.is_pressed(:enter) { screen.go_on() }
  handle_shared_keys(edit screen)
  skip_at_other_keys(edit screen)
}

// This only sees the keys that the calls before it haven't taken, and passes them on.
fn skip_at_other_keys(edit screen: Screen) {
  ui.on_event(event => {
    match event {
      :key(:char('c' | 'l'), :ctrl) => {}  // With these, term_ui interrupts and redraws.
      :key(_, _) => screen.app.finish_motion()
      else => {}
    }

    false
  })
}

fn handle_replay_keys(edit screen: Screen) {
  if edit screen.page is :replay(replay) {
    if ui.is_pressed(:right) { replay.forward() }
    if ui.is_pressed(:left) { replay.back() }
  }

  if screen.game().is_won() and ui.is_pressed(:enter) { screen.leave() }
  handle_shared_keys(edit screen)
}

// These work both in a yard and in a replay.
fn handle_shared_keys(edit screen: Screen) {
  if ui.is_pressed(:char('e')) { screen.previewed = next_preview(screen.previewed) }
  if ui.is_pressed(:char('h')) { screen.toggle(:hint) }
  if ui.is_pressed(:char('?')) { screen.toggle(:rules) }
  if ui.is_pressed(:escape) { screen.leave() }
}

table next_preview(previewed: Sound?) -> Sound? {
  none           => :gong
  some(:gong)    => :whistle
  some(:whistle) => :pail
  some(:pail)    => none
}
