// What each single key, or its button, does. They're all punctuation or arrows, since a letter may
// be the start of an alteration.
import widgets/shortcuts
import ./desk
import ./entry { Reading }
import ./mirror
import ./report
import ./sharing
import ./shop
import ./shorthand
import ./typing

pub table Key    | keys: Str | label: Str         | help: Str {
  mirror         | "="       | "Mirror"           | "Mirror the entry to the other side"
  correct        | "/"       | "Correct"          | "Correct the entry, and a mirror that matches"
  undo           | "\\"      | "Undo"             | "Undo the last thing done to the entry"
  strike         | "|"       | "Strike out"       | "Strike the entry out"
  recall         | "["       | "Previous fitting" | "Recall the previous fitting"
  forward        | "]"       | "Next fitting"     | "Come forward again"
  accept         | ";"       | "Accept"           | "Take the chosen share, or keep unread words as a note"
  unsettled      | "!"       | "Next to settle"   | "Go to the next entry that’s short or unread"
  previous_offer | "left"    | "Previous share"   | "Choose the share before"
  next_offer     | "right"   | "Next share"       | "Choose the share after"
  previous       | "up"      | "Previous"         | "Select the entry before"
  next           | "down"    | "Next"             | "Select the entry after"
  turn           | ","       | "Turn the page"    | "Turn to the next plate or sheet"
  turn_back      | "<"       | "Turn back"        | "Turn to the one before"
  crib           | "?"       | "Help"             | "Open or close this crib"
}

// As a constant, this stops the claims in app.stet from being proved.
pub live commands = Key.all.map(id => shortcuts.Command { id, label: id.help, keys: id.keys })

pub fn run(pressed: Key) {
  match pressed {
    :mirror => with_selected(mirror_entry)
    :correct if desk.is_recalling => call_again()
    :correct => with_selected(typing.begin_correction)
    :undo => with_selected(undo)
    :strike => with_selected(at => revise(at, :struck))
    :recall => desk.recall(desk.shown.past.size - 1)
    :forward => if desk.is_recalling { desk.recall(desk.shown.past.size + 1) }
    :accept => with_selected(accept)
    :unsettled => desk.select_unsettled()
    :previous_offer => desk.choose_offer(desk.offer_index - 1)
    :next_offer => desk.choose_offer(desk.offer_index + 1)
    :previous => desk.move_selection(-1)
    :next => desk.move_selection(1)
    :turn => desk.turn_by(1)
    :turn_back => desk.turn_by(-1)
    :crib => desk.turn_to(if desk.leaf == :crib { :plate(:coat) } else { :crib })
  }

  typing.focus()
}

fn with_selected(act: fn(Int)) {
  at = desk.selected else return desk.say("Nothing has been called yet.")
  if desk.is_recalling {
    return desk.say("That fitting has gone to the bench, so it stays as it was.")
  }

  act(at)
}

// An entry that's been sewn can't be corrected, but it can be the start of a new one.
fn call_again() {
  at = desk.selected else return
  if typing.is_idle { typing.set_line(shorthand.spell(desk.entries[at].now)) }
}

fn mirror_entry(at: Int) {
  match mirror.of(desk.shown.current, at) {
    :line(line) => {
      made = shop.change_ledger(ledger => ledger.take_down(line, none, mirrors: at))
      read_back(made else return desk.say_out_of_date())
    }
    :has_no_side => desk.say("No. {at + 1} isn’t on one side, so there’s nothing to mirror.")
    :already_paired(other) => desk.say("No. {at + 1} is already paired with no. {other + 1}.")
  }
}

fn accept(at: Int) {
  if desk.entries[at].now is :unread(words) { return revise(at, :note(words)) }
  if desk.short is none { return desk.say("No. {at + 1} has nothing to settle.") }
  choice = desk.offer_index
  is_shared = shop.change_ledger(ledger => sharing.take_offer(edit ledger, at, choice))
    else return desk.say_out_of_date()
  if is_shared { read_back(at) } else { desk.say("No. {at + 1} can’t be shared.") }
}

fn revise(at: Int, reading: Reading) {
  shop.change_ledger(ledger => ledger.revise(at, reading)) else return desk.say_out_of_date()
  read_back(at)
}

fn undo(at: Int) {
  if not desk.entries[at].can_undo() { return desk.say("No. {at + 1} has nothing left to undo.") }
  was = desk.entries[at].now.moves()
  shop.change_ledger(ledger => ledger.undo(at)) else return desk.say_out_of_date()
  desk.show_changed(at, report.of_undo(shop.job.ledger, at, was))
}

fn read_back(at: Int) { desk.show_changed(at, report.of_entry(shop.job.ledger, at)) }
