// Where each key goes. The focus decides which function here hears it:
//
//   The focus is in       Heard by             A single key   Any other character
//   the line              hear_in_line         acts           is typed by the browser
//   the customers' menu   hear_over_menu       does nothing   closes it, and goes to the line
//   a question            hear_over_question   does nothing   withdraws it, and goes to the line
//   another text field    that field alone     is typed       is typed
//   anything else         hear_elsewhere       acts           goes to the line
//
// A key is only a single key while the line is idle. Keys in a text field, the line's too, bubble
// up to hear_elsewhere, which just notes a Tab. None leaves a menu or a dialog.
import page
import widgets/menus
import widgets/shortcuts
import ./single_keys { Key }
import ./typing

// A named key is one such as Enter or Tab, and a shortcut is one such as Ctrl+C.
type Stroke = character | shortcut | named

fn stroke_of(event: KeyEvent) -> Stroke {
  if event.key.char_count() != 1 { return :named }

  // Many keyboards need Option or AltGr for some characters, and AltGr may come as Ctrl and Alt.
  if event.meta or (event.ctrl and not event.alt) { :shortcut } else { :character }
}

var listener = shortcuts.Listener()

// Someone who has tabbed to a button means to press it. One that was clicked has done its work.
var has_tabbed = false

pub fn hear_pointer() { @has_tabbed = false }

pub fn hear_in_line(event: KeyEvent) {
  if event.key == "Escape" { return typing.end_correction() }

  // This key types over all that's there.
  if stroke_of(event) == :character and event.selection == (0, typing.line.size) {
    typing.begin_line()
  }

  // The listener leaves a text field its keys, but an empty line has no use for them.
  _ = try_single_key(KeyEvent { ..event, in_text_field: false })
}

pub fn hear_over_menu(event: KeyEvent) {
  if is_for_line(event) {
    type_in_line(event)
    menus.close_menu()
  }

  // The menu would look for an item by this key's character.
  if stroke_of(event) != :named { event.stop_propagation() }

  // Tab closes the menu, and would then go on past the line.
  if event.key == "Tab" { event.prevent_default() }
}

pub fn hear_over_question(event: KeyEvent, withdraw: fn()) {
  // Space is left to the buttons.
  if event.key != " " and is_for_line(event) {
    type_in_line(event)
    withdraw()
  }
}

// A click may have taken the focus from the line, but what's typed next still belongs there.
pub fn hear_elsewhere(event: KeyEvent) {
  if event.key == "Tab" { @has_tabbed = true }
  if event.in_text_field or try_single_key(event) { return }
  if event.ctrl or event.meta or is_for_button(event) { return }
  match event.key {
    "Enter" => typing.enter()
    "Escape" => typing.end_correction()
    "Backspace" => typing.delete_last()
    _ if stroke_of(event) == :character => return type_in_line(event)
    else => return
  }

  event.prevent_default()
  typing.focus()
}

// A menu or a dialog hands the focus back to its button, where the next key could open it again.
task return_to_line {
  popup = "[role=menu], dialog"
  loop {
    await Window.wait_for_match(popup)
    if not page.exists(popup) { typing.focus() }
  }
}

fn is_for_line(event: KeyEvent) -> Bool {
  is_single_key = typing.is_idle and Key.all.any(it => it.keys == event.key)
  stroke_of(event) == :character and not is_single_key
}

fn is_for_button(event: KeyEvent) -> Bool {
  match event.key {
    // Until a line has been started, these are left to whichever button has the focus.
    "Enter" | "Escape" if typing.is_idle => true
    " " | "Enter" => @has_tabbed and page.exists("button:focus")
    else => false
  }
}

fn type_in_line(event: KeyEvent) {
  event.prevent_default()
  typing.set_line(typing.line + event.key)
  typing.focus()
}

// Acts on a single key, and returns false for any other.
fn try_single_key(event: KeyEvent) -> Bool {
  if not typing.is_idle { return false }

  // It goes by its character, whatever had to be held for that.
  is_character = stroke_of(event) == :character
  typed = if is_character { KeyEvent { ..event, alt: false, ctrl: false } } else { event }
  pressed = @listener.press(typed, single_keys.commands) else return false

  // A key that's held a moment too long mustn't undo a second step.
  if not event.repeat or pressed is :previous | :next { single_keys.run(pressed) }
  true
}
