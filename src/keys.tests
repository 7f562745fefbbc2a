// These tests try every key that a terminal sends, wherever she can be.
import ./driver { Driver, down, errands, escape }
import ./helpers { garden_with, lettuce, peas }

// The keys that lead to each text field.
fn text_fields() -> List<Text> { ["rab cd", "g20 27", "pbe an", "e two", "e{down}{down} 5"] }

// And to each other place: the map, a patch or a bed in her hand, and the other dialogs.
fn other_places() -> List<Text> {
  ["", "\r", "B", "b", "e{down}", "?", "R{down}", "P", ">A", "\r?"]
}

const sequences = ["A", "B", "C", "D", "H", "F", "Z", "2~", "3~", "5~", "6~", "15~"]

fn plain_keys() -> List<Text> {
  List.filled_by(128, code => "{Char(u8(code))}") + sequences.map(end => "\x1b[{end}") + ["é"]
}

// Terminals send Alt as an Esc before the key, or else as a number in its sequence.
fn alt_keys() -> List<Text> {
  numbered = ["1;3A", "1;3B", "1;3C", "1;3D", "1;4B", "1;3F", "3;3~", "6;3~", "13;3u", "27;3u"]
  in_a_row: List<Text> = ["\x1b\x1bx", "\x1b\x1b\x1b"]
  plain_keys().map(key => "\x1b{key}") + numbered.map(end => "\x1b[{end}") + in_a_row
}

fn after(keys: Str) -> Driver {
  var driver = Driver(garden_with([peas(), lettuce()]))
  _ = driver.press(keys)
  driver
}

fn is_typing(app: App) -> Bool {
  app.dialog is :bed_name(_) | :go_to(_) | :crop_list(_) | :patch_form(_)
}

test "only Enter or Esc ends her typing, and no other key reaches the garden" {
  set_time_limit(120s)
  opening = each(text_fields())
  for key in plain_keys() + alt_keys() {
    if key == "\r" or key == "\x1b" { continue }
    var driver = after(opening)
    before = copy driver.app
    _ = driver.press(key)
    expect is_typing(driver.app) and App { ..driver.app, dialog: before.dialog } == before
    expect (driver.app.dialog is :patch_form(_)) == (before.dialog is :patch_form(_))
  }
}

test "Alt with another key does nothing, except to edit the words of a text field" {
  set_time_limit(120s)
  opening = each(text_fields() + other_places())
  word_keys = ["\x7f", "b", "d", "f", "\x1b[C", "\x1b[D", "[1;3C", "[1;3D"]
  var driver = after(opening)
  (before, screen, focus) = (copy driver.app, driver.press(""), driver.session.focused_name())
  for key in alt_keys() {
    if text_fields().has(opening) and word_keys.any(end => key == "\x1b{end}") { continue }
    expect driver.press(key) == screen and driver.app == before
    expect driver.session.focused_name() == focus and not driver.session.has_quit()
  }
}

test "Alt-Backspace erases a word" {
  expect after("e two\x1b\x7f\x1b\x7fSweet peas\r\r").patches()[0].crop == "Sweet peas"
}

test "Esc alone closes a dialog, or else drops what she's carrying" {
  var driver = after(each(text_fields() + other_places()))
  if driver.app.dialog is :closed {
    _ = driver.press("\x1b")
    expect driver.app.hand is :empty
  } else {
    _ = driver.press("\x1b")
    expect driver.app.dialog is :closed
  }
}

fn warning_about(held: Str) -> Text { "The {held} isn't put down. Another q quits without it." }

test "any other key between two q's keeps her from quitting with something in her hand" {
  set_time_limit(120s)
  (opening, held) = each(("\r", "patch"), ("b", "bed"))
  for key in plain_keys() + alt_keys() + ["\x1b[200~q\x1b[201~"] {
    var driver = after(opening)
    expect driver.press("q").contains(warning_about(held))
    if key == "q" { continue }
    expect not driver.press(key).contains("isn't put down")
    if driver.app.hand is not :empty { _ = driver.press("q") }
    expect driver.session.has_quit() == (key == "\x03")  // Ctrl-C always quits.
  }
}

test "however she fills her hand, it takes a warning and a second q to quit" (choices: List<u8>) {
  var driver = after(each("", "\r", "y", "e!\r", "ppeas\r\r", "fkale\r\r", ">Ay", "b", "B"))
  all_errands = errands()
  for choice in choices.first_items(6) { _ = driver.press(all_errands[choice % all_errands.size]) }
  if driver.app.dialog is not :closed { _ = driver.press(escape) }
  if driver.app.hand is not :empty {
    before = copy driver.app
    held = if before.hand is :bed(_) { "bed" } else { "patch" }
    expect driver.press("q").contains(warning_about(held)) and not driver.session.has_quit()
    expect App { ..driver.app, notice: before.notice, awaits_second_q: false } == before
  }

  _ = driver.press("q")
  expect driver.session.has_quit()
}
