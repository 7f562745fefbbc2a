// What each key does on the map.
import extra/term_ui as ui
import extra/tui { Event, Key, Mods }
import ./alt
import ./app { App }
import ./ground { Direction }

pub fn listen(edit app: App) {
  // This sees each key first, even in a dialog. It's one handler, since each costs a pass of the
  // whole view.
  ui.intercept_keys(event => {
    forget_first_q(edit app, event)
    alt.is_ignored(event)
  })

  ui.on_event(event => event is :key(key, mods) and press(edit app, key, mods))
}

// The second q has to be the very next key, so even one that's ignored comes between them.
fn forget_first_q(edit app: App, event: Event) {
  if event is not :key(:char('q'), :plain) { app.awaits_second_q = false }
}

// Returns false if the key does nothing here.
fn press(edit app: App, key: Key, mods: Mods) -> Bool {
  if mods.has_ctrl or mods.has_alt { return false }
  if key is :char('q') {
    quit_or_warn(edit app)
    return true
  }

  app.clear_notice()
  if direction_of(key) is some(direction) {
    steer(edit app, direction, is_shifted(key, mods))
    return true
  }

  press_anywhere(edit app, key)
    or if app.hand is :empty {
      press_empty_handed(edit app, key)
    } else {
      press_holding(edit app, key)
    }
}

fn quit_or_warn(edit app: App) {
  if app.hand is :empty or app.awaits_second_q {
    ui.quit()
  } else {
    app.clear_notice()
    app.awaits_second_q = true
  }
}

fn steer(edit app: App, direction: Direction, with_shift: Bool) {
  if not with_shift {
    app.move(direction)
  } else if app.hand is :empty {
    for _ in 0..5 { app.move(direction) }
  } else {
    app.stretch(direction)
  }
}

fn press_empty_handed(edit app: App, key: Key) -> Bool {
  match key {
    :enter => app.pick_up()
    :char('p') => app.start_patch()
    :char('f') => app.start_follow_on()
    :char('y') => app.pick_up_copy()
    :char('c') => app.clear_patch()
    :char('w') => app.give_week()
    :char('x') | :delete => app.delete_patch()
    :char('A') => app.open_plan()
    :char('b') => app.start_bed()
    :char('B') => app.redraw_bed()
    :char('r') => app.ask_bed_name()
    :char('X') => app.remove_bed()
    :char('v') => app.shows_soil = not app.shows_soil
    :char('P') => app.open_calendar()
    :char('u') => app.undo()
    :char('U') => app.redo()
    else => return false
  }

  true
}

fn press_holding(edit app: App, key: Key) -> Bool {
  match key {
    :enter => app.put_down()
    :char('o') => app.turn_patch()
    :char('a') => app.find_good_ground()
    :escape => app.hand = :empty
    else => return false
  }

  true
}

fn press_anywhere(edit app: App, key: Key) -> Bool {
  match key {
    :char('.') => app.turn_calendar(:days(1))
    :char(',') => app.turn_calendar(:days(-1))
    :char(']') => app.turn_calendar(:days(7))
    :char('[') => app.turn_calendar(:days(-7))
    :char('}') => app.turn_calendar(:months(1))
    :char('{') => app.turn_calendar(:months(-1))
    :char('>') | :page_down => app.turn_calendar(:months(12))
    :char('<') | :page_up => app.turn_calendar(:months(-12))
    :char('n') => app.go_to_change(is_later: true)
    :char('N') => app.go_to_change(is_later: false)
    :char('e') => app.edit_patch()
    :char('R') => app.dialog = :rests(0)
    :char('g') => app.dialog = :go_to("")
    :char('t') => app.go_to(app.today)
    :char('+' | '=') => app.zoom_in()
    :char('-') => app.zoom_out()
    :char('?') => app.dialog = :help
    else => return false
  }

  true
}

fn direction_of(key: Key) -> Direction? {
  match key {
    :left | :char('h' | 'H') => :left
    :right | :char('l' | 'L') => :right
    :up | :char('k' | 'K') => :up
    :down | :char('j' | 'J') => :down
    else => none
  }
}

// A terminal sends a capital letter with no modifier.
fn is_shifted(key: Key, mods: Mods) -> Bool { mods.has_shift or key is :char('A'..='Z') }
