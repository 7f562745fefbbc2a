// Works a copy of the real main on a simulated machine. Its garden is in the folder "plot".
import extra/tui
import server/scenarios { HostProcess, becomes_true, start_command }

pub fn screen(app: HostProcess) -> Text {
  var pane = tui.Pane.new(80, 24, 0)
  _ = pane.push(app.terminal_output().bytes)
  pane.frame(0).text()
}

// Types the keys, and waits for the screen to show the text.
pub fn press(app: HostProcess, keys: Str, expected: Str) {
  app.type_text(keys)
  expect becomes_true(5s, () => screen(app).contains(expected))
}

pub fn open_garden() -> HostProcess {
  app = start_command("plot", has_terminal: true)
  press(app, "", "Kitchen Garden")
  app
}

// Her hands have to be empty, and no dialog open.
pub fn quit(app: HostProcess) {
  app.type_text("q")
  expect app.wait_for_exit(1s) == 0
}
