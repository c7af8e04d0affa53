// Where each key goes.
import page
import widgets/shortcuts
import ./single_keys
import ./typing

var listener = shortcuts.Listener()

// Someone who has tabbed to a button means to press it. One that was clicked has done its work.
var has_tabbed = false

pub fn hear_pointer() { @has_tabbed = false }

// A menu or a dialog hands the focus back to its button, where the next key could open it again.
task return_to_line {
  popup = "[role=menu], dialog"
  loop {
    await Window.wait_for_match(popup)
    if not page.exists(popup) { typing.focus() }
  }
}

pub fn press_in_line(event: KeyEvent) {
  if event.key == "Escape" { return typing.end_correction() }

  // This key types over all that's there.
  if is_character(event) and event.selection == (0, typing.line.size) { typing.begin_line() }

  // The listener leaves a text field its keys, but an empty line has no use for them.
  _ = ran_command(KeyEvent { ..event, in_text_field: false })
}

// A click may have taken the focus from the line, but what's typed next still belongs there.
pub fn press_elsewhere(event: KeyEvent) {
  if event.key == "Tab" { @has_tabbed = true }
  if event.in_text_field { return }
  if ran_command(event) or event.ctrl or event.meta or not typed_in_line(event.key) { return }
  event.prevent_default()
  typing.focus()
}

// For a key that's pressed over a menu or a question. Returns whether it went to the line, which a
// single key doesn't.
pub fn typed_over(event: KeyEvent) -> Bool {
  is_single_key = typing.is_idle and single_keys.Key.all.any(it => it.keys == event.key)
  if not is_character(event) or is_single_key { return false }
  event.prevent_default()
  typing.set_line(typing.line + event.key)
  typing.focus()
  true
}

fn is_character(event: KeyEvent) -> Bool {
  event.key.char_count() == 1 and not event.meta and (event.alt or not event.ctrl)
}

fn typed_in_line(name: Str) -> Bool {
  match name {
    // Until a line has been started, these are left to whichever button has the focus.
    "Enter" | "Escape" if typing.is_idle => return false
    " " | "Enter" if @has_tabbed and page.exists("button:focus") => return false
    "Enter" => typing.enter()
    "Escape" => typing.end_correction()
    "Backspace" => typing.delete_last()
    _ if name.char_count() == 1 => typing.set_line(typing.line + name)
    else => return false
  }

  true
}

fn ran_command(event: KeyEvent) -> Bool {
  if not typing.is_idle { return false }

  // Many keyboards need Option or AltGr for these characters, and AltGr may come as Ctrl and Alt.
  has_option = event.alt and event.key.char_count() == 1
  typed = if has_option { KeyEvent { ..event, alt: false, ctrl: false } } else { event }
  pressed = @listener.press(typed, single_keys.commands) else return false

  // A key that's held a moment too long mustn't undo a second step.
  if not event.repeat or pressed is :previous | :next { single_keys.run(pressed) }
  true
}
