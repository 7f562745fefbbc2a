// What the bottom line says, and when that goes away. An action sets the notice if it has something
// to say, which replaces what was there. Only the functions here take one away.
part of app

pub type Notice =
  | quiet
  | done(Text)
  | problem(Text)
  // Why the open dialog didn't accept her Enter.
  | dialog_problem(Text)

// Each key on the map begins with this, apart from those with Alt or Ctrl, which do nothing there.
pub fn App.clear_notice(edit self) { @notice = :quiet }

// A dialog's problem goes when the dialog does. Any other notice is about the garden and stays, as
// the warning about a new bed does while she names it.
pub fn App.replace_dialog(edit self, take next: Dialog) {
  @dialog = next
  if @notice is :dialog_problem(_) { @clear_notice() }
}

pub fn App.close_dialog(edit self) { @replace_dialog(:closed) }
