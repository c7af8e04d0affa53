import json
import random
import test_tabs { BrowserTab, css, open_tab }
import time
import ./book { Book, Job }
import ./driving { call, choose, entries, open_fresh, status }
import ./helpers { ledger_of }

with test_tabs

const unsaved_notice = "Your latest changes aren’t saved. Print the bench sheet before you leave."

// Saves a book of one job as another tab would. A tab that's frozen doesn't hear of it.
fn save_elsewhere(tab: BrowserTab, id: Int, ledger: Ledger, is_heard: Bool = false) {
  only = Job { id, customer: "Mr. Quill", cloth: "", ledger }
  tab.store(:unsent, "book", book.saved_with(only), is_heard: is_heard)
}

test "entries outlast a reload, and two tabs add to one fitting" {
  (tab, other) = (open_fresh(), open_tab("/"))
  tab.type("Alteration", "second")
  call(other, ["first"])
  tab.press("enter")
  other.reload()
  expect entries(tab) == ["first", "second"] and entries(other) == ["first", "second"]
}

test "typing goes on when the browser's storage is full, and is saved once there's room" {
  tab = open_fresh()
  tab.set_storage_full(true)
  call(tab, ["one", "two"])
  expect entries(tab) == ["one", "two"] and tab.is_focused("Alteration")
  tab.set_storage_full(false)
  call(tab, ["three"])
  tab.reload()
  expect entries(tab) == ["one", "two", "three"]
}

test "a damaged book isn't passed off as the samples" {
  tab = open_tab("/")
  tab.store(:unsent, "book", `{"jobs":[],"next_id":1}`)
  tab.reload()
  expect tab.is_visible("The saved order book couldn’t be read, so these are the samples.")
}

test "undo for a customer who was removed doesn't strike out another's entry" {
  (tab, other) = (open_tab("/"), open_tab("/"))
  for it in [tab, other] { choose(it, "Dr. Okafor") }
  call(tab, ["ssloq"])
  choose(other, "Remove this customer…")
  other.click("Remove")
  tab.press("\\")
  expect entries(tab).size == 6 and tab.texts(css(".entry del")) == []
}

test "a tab that hasn't heard of a removal doesn't alter another's suit with its line" {
  tab = open_fresh()
  save_elsewhere(tab, 2, Ledger())
  call(tab, ["ssloq"])
  expect entries(tab) == ["For a removed customer: ssloq"]
}

test "a tab that hasn't heard of a finish doesn't undo the next fitting's entry" {
  tab = open_fresh()
  call(tab, ["ssloq"])
  var ledger = ledger_of(["ssloq"])
  expect ledger.close_fitting()
  _ = ledger.take_down("cboe", none)
  save_elsewhere(tab, 1, ledger)
  tab.press("\\")
  expect entries(tab) == ["Center back, both sides: let out ⅛ each"]
}

test "no key changes an entry but the one that was on the screen" {
  tab = open_fresh()
  call(tab, ["ss l o 1"])
  var id = 1, ledger = ledger_of(["ss l o 1"])
  match each("removed", "corrected", "finished") {
    "removed" => id = 2
    "corrected" => _ = ledger.correct(0, "ua r o 5/8")
    else => {
      ledger.undo(0)
      expect ledger.close_fitting()
      _ = ledger.take_down("ss l o 1", none)
    }
  }

  save_elsewhere(tab, id, ledger)
  saved_by_other = tab.stored(:unsent, "book")
  tab.press(each("=", "\\", "|", ";"))
  expect tab.stored(:unsent, "book") == saved_by_other
  expect status(tab) == "Nothing was done, since another tab has changed the order book."
  expect tab.texts(css("#customers")) == ["Mr. Quill"]
}

test "a tab that can no longer save goes on saying so, and asks before a reload" {
  (tab, other) = (open_fresh(), open_tab("/"))
  tab.set_storage_full(true)
  call(tab, ["one"])
  tab.click("Dismiss")
  tab.set_storage_full(false)
  call(other, ["two"])
  call(tab, ["three"])
  expect tab.is_visible(unsaved_notice)
  tab.reload()
  expect tab.browser_messages() == ["Leave site?"]
}

test "a tab says that it has unsaved changes just when it shows an entry that isn't stored" {
  var dice = random.new(each(1, 2, 3, 4))
  tabs = [open_fresh(), open_tab("/")]
  for number in 0..8 {
    typist = tabs[dice.below(2)]
    typist.set_storage_full(dice.below(3) == 0)
    call(typist, ["mumble {number}"])
    for tab in tabs {
      stored = tab.stored(:unsent, "book") else panic("the book is stored")
      expect tab.is_visible(unsaved_notice) == entries(tab).any(words => not stored.contains(words))
    }
  }
}

test "typing goes on if the saved book is cleared during a correction" {
  tab = open_tab("/")
  call(tab, ["ssloq"])
  tab.press("/")
  tab.store(:unsent, "book", none)
  call(tab, ["ssloh"])
  expect entries(tab).last() == "Late correction to no. 7: ssloh"
}

test "whatever book is saved meanwhile, a correction changes its own entry or else none" {
  lines: List<Text> = each([], ["cboe"], ["cboe", "uaroq"], ["cboe", "ssloq", "hm"])
  tab = open_fresh()
  call(tab, ["cboe", "ssloq"])
  tab.press("/")
  var ledger = ledger_of(lines)
  is_heard = each(false, true)
  save_elsewhere(tab, 1, ledger, is_heard: is_heard)
  call(tab, ["ssloh"])
  if lines.has("ssloq") and is_heard {
    _ = ledger.correct(1, "ssloh")
  } else {
    _ = ledger.take_down("Late correction to no. 2: ssloh", none)
  }

  stored = json.decode<Book>(tab.stored(:unsent, "book") else panic("the book is stored"))
  expect stored.jobs[0].ledger.current.entries == ledger.current.entries
}

test "a new name doesn't lose an entry that this tab hasn't heard of" {
  tab = open_fresh()
  save_elsewhere(tab, 1, ledger_of(["ss o 1/4"]))
  choose(tab, "Change name or cloth…")
  tab.type("Name", "Lady Vane")
  expect entries(tab) == []
  tab.click("Save")
  tab.reload()
  expect tab.texts(css("#customers")) == ["Lady Vane"]
  expect entries(tab) == ["Side seam, both sides: let out ¼ each"]
}

test "every kind of save starts from the book that's stored, and not the one that the tab last saw" {
  tab = open_tab("/")
  var newest = book.samples()
  _ = newest.take_down(2, "ss o 1/4", none)
  _ = newest.add("Mr. Quill", "")
  tab.store(:unsent, "book", json.encode(newest), is_heard: false)
  match each("rename", "add", "remove", "line", "key") {
    "rename" => {
      choose(tab, "Change name or cloth…")
      tab.type("Cloth", "Tweed")
      tab.click("Save")
      newest.rename(1, "Mr. Ashworth", "Tweed")
    }
    "add" => {
      choose(tab, "New customer…")
      tab.type("Name", "Ms. Vane")
      tab.click("Save")
      _ = newest.add("Ms. Vane", "")
    }
    "remove" => {
      choose(tab, "Remove this customer…")
      tab.click("Remove")
      newest.remove(1)
    }
    "line" => {
      call(tab, ["hm"])
      _ = newest.take_down(1, "hm", time.Date.parse("2027-03-01"))
    }
    else => {
      tab.press("|")
      seen = newest.jobs[0].ledger
      _ = newest.change_ledger(1, seen, ledger => ledger.revise(5, :struck))
    }
  }

  expect tab.stored(:unsent, "book") == json.encode(newest)
}

test "a girth call is dealt from the cloth that's stored, even if the tab hasn't heard of it" {
  tab = open_fresh()
  save_elsewhere(tab, 1, ledger_of(["st o 5/8"]))
  call(tab, ["seat o 1"])
  expect entries(tab)[1] == "Seat: let out 1 all round Hip, both sides: let out ½ each"
}
