// The single keys. They're all punctuation, since a letter may be the start of an alteration.
import page
import widgets/shortcuts
import ./desk
import ./entry { Reading }
import ./mirror
import ./report
import ./sharing
import ./shop
import ./shorthand
import ./typing

pub table Key    | keys: Str | label: Str         | help: Str {
  mirror         | "="       | "Mirror"           | "Mirror the entry to the other side"
  correct        | "/"       | "Correct"          | "Correct the entry, and a mirror that matches"
  undo           | "\\"      | "Undo"             | "Undo the last thing done to the entry"
  strike         | "|"       | "Strike out"       | "Strike the entry out"
  recall         | "["       | "Previous fitting" | "Recall the previous fitting"
  forward        | "]"       | "Next fitting"     | "Come forward again"
  accept         | ";"       | "Accept"           | "Take the chosen share, or keep unread words as a note"
  unsettled      | "!"       | "Next to settle"   | "Go to the next entry that’s short or unread"
  previous_offer | "left"    | "Previous share"   | "Choose the share before"
  next_offer     | "right"   | "Next share"       | "Choose the share after"
  previous       | "up"      | "Previous"         | "Select the entry before"
  next           | "down"    | "Next"             | "Select the entry after"
  turn           | ","       | "Turn the page"    | "Turn to the next plate or sheet"
  turn_back      | "<"       | "Turn back"        | "Turn to the one before"
  crib           | "?"       | "Help"             | "Open or close this crib"
}

// As a constant, this stops the claims in app.stet from being proved.
pub live commands = Key.all.map(id => shortcuts.Command { id, label: id.help, keys: id.keys })

var listener = shortcuts.Listener()

// Someone who has tabbed to a button means to press it. One that was clicked has done its work.
var has_tabbed = false

pub fn hear_pointer() { @has_tabbed = false }

// A menu or a dialog hands the focus back to its button, where the next key could open it again.
task return_to_line {
  popup = "[role=menu], dialog"
  loop {
    await Window.wait_for_match(popup)
    if not page.exists(popup) { typing.focus() }
  }
}

pub fn press_in_line(event: KeyEvent) {
  if event.key == "Escape" { return typing.end_correction() }

  // This key types over all that's there.
  if is_character(event) and event.selection == (0, typing.line.size) { typing.begin_line() }

  // The listener leaves a text field its keys, but an empty line has no use for them.
  _ = ran_command(KeyEvent { ..event, in_text_field: false })
}

// A click may have taken the focus from the line, but what's typed next still belongs there.
pub fn press_elsewhere(event: KeyEvent) {
  if event.key == "Tab" { @has_tabbed = true }
  if event.in_text_field { return }
  if ran_command(event) or event.ctrl or event.meta or not typed_in_line(event.key) { return }
  event.prevent_default()
  typing.focus()
}

// For a key that's pressed over a menu or a question. Returns whether it went to the line, which a
// single key doesn't.
pub fn typed_over(event: KeyEvent) -> Bool {
  is_single_key = typing.is_idle and Key.all.any(it => it.keys == event.key)
  if not is_character(event) or is_single_key { return false }
  event.prevent_default()
  typing.set_line(typing.line + event.key)
  typing.focus()
  true
}

fn is_character(event: KeyEvent) -> Bool {
  event.key.char_count() == 1 and not event.meta and (event.alt or not event.ctrl)
}

fn typed_in_line(name: Str) -> Bool {
  match name {
    // Until a line has been started, these are left to whichever button has the focus.
    "Enter" | "Escape" if typing.is_idle => return false
    " " | "Enter" if @has_tabbed and page.exists("button:focus") => return false
    "Enter" => typing.enter()
    "Escape" => typing.end_correction()
    "Backspace" => typing.delete_last()
    _ if name.char_count() == 1 => typing.set_line(typing.line + name)
    else => return false
  }

  true
}

fn ran_command(event: KeyEvent) -> Bool {
  if not typing.is_idle { return false }

  // Many keyboards need Option or AltGr for these characters, and AltGr may come as Ctrl and Alt.
  has_option = event.alt and event.key.char_count() == 1
  typed = if has_option { KeyEvent { ..event, alt: false, ctrl: false } } else { event }
  pressed = @listener.press(typed, @commands) else return false

  // A key that's held a moment too long mustn't undo a second step.
  if not event.repeat or pressed is :previous | :next { run(pressed) }
  true
}

pub fn run(pressed: Key) {
  match pressed {
    :mirror => with_selected(mirror_entry)
    :correct if desk.is_recalling => call_again()
    :correct => with_selected(typing.begin_correction)
    :undo => with_selected(undo)
    :strike => with_selected(at => revise(at, :struck))
    :recall => desk.recall(desk.shown.past.size - 1)
    :forward => if desk.is_recalling { desk.recall(desk.shown.past.size + 1) }
    :accept => with_selected(accept)
    :unsettled => desk.select_unsettled()
    :previous_offer => desk.choose_offer(desk.offer_index - 1)
    :next_offer => desk.choose_offer(desk.offer_index + 1)
    :previous => desk.move_selection(-1)
    :next => desk.move_selection(1)
    :turn => desk.turn_by(1)
    :turn_back => desk.turn_by(-1)
    :crib => desk.turn_to(if desk.leaf == :crib { :plate(:coat) } else { :crib })
  }

  typing.focus()
}

fn with_selected(act: fn(Int)) {
  at = desk.selected else return desk.say("Nothing has been called yet.")
  if desk.is_recalling {
    return desk.say("That fitting has gone to the bench, so it stays as it was.")
  }

  act(at)
}

// An entry that's been sewn can't be corrected, but it can be the start of a new one.
fn call_again() {
  at = desk.selected else return
  if typing.is_idle { typing.set_line(shorthand.spell(desk.entries[at].now)) }
}

fn mirror_entry(at: Int) {
  match mirror.of(desk.shown.current, at) {
    :line(line) => {
      made = shop.change_ledger(ledger => ledger.take_down(line, none, mirrors: at))
      read_back(made else return desk.say_out_of_date())
    }
    :has_no_side => desk.say("No. {at + 1} isn’t on one side, so there’s nothing to mirror.")
    :already_paired(other) => desk.say("No. {at + 1} is already paired with no. {other + 1}.")
  }
}

fn accept(at: Int) {
  if desk.entries[at].now is :unread(words) { return revise(at, :note(words)) }
  if desk.short is none { return desk.say("No. {at + 1} has nothing to settle.") }
  choice = desk.offer_index
  is_shared = shop.change_ledger(ledger => sharing.take_offer(edit ledger, at, choice))
    else return desk.say_out_of_date()
  if is_shared { read_back(at) } else { desk.say("No. {at + 1} can’t be shared.") }
}

fn revise(at: Int, reading: Reading) {
  shop.change_ledger(ledger => ledger.revise(at, reading)) else return desk.say_out_of_date()
  read_back(at)
}

fn undo(at: Int) {
  if not desk.entries[at].can_undo() { return desk.say("No. {at + 1} has nothing left to undo.") }
  was = desk.entries[at].now.moves()
  shop.change_ledger(ledger => ledger.undo(at)) else return desk.say_out_of_date()
  desk.show_changed(at, report.of_undo(shop.job.ledger, at, was))
}

fn read_back(at: Int) { desk.show_changed(at, report.of_entry(shop.job.ledger, at)) }
