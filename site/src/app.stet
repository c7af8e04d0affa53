import router
import widgets/dialog
import ./book { Book }
import ./cloth_table
import ./desk
import ./entry_list { EntryList }
import ./history
import ./keys
import ./ledger { Ledger }
import ./line_bar { LineBar }
import ./masthead { Masthead }
import ./question { QuestionDialog }
import ./shop
import ./typing
import ./worktable { Worktable }

// These claims hold for every key and click, including any that's added later.
claim before book.ledger_changed(was, now) { history.is_kept(was, now) }

// No key changes two entries, unless it corrects one or reopens their fitting.
claim before book.ledger_changed(was, now) {
  history.changes_one_entry_at_most(was, now)
    or history.is_reopened(was, now)
    or Ledger.correct returned _
}

// No save loses an entry of the book that it replaces, unless it removes that entry's customer.
claim before shop.book_changed(was, now) {
  history.keeps_jobs(was, now)
    or any Book.remove(_, id) returned _ { history.keeps_other_jobs(was, now, id) }
}

// A fitting is finished, and a customer removed, only after a yes. Only its button reopens one.
claim before book.ledger_changed(was, now) {
  if now.past.size > was.past.size { question.ask returned true }
}

claim before Book.remove(_, _) { question.ask returned true }
claim never uses Ledger.reopen_fitting except [masthead.reopen]

// This kind of question swallows every key, and so would spoil a call that's typed over it.
claim never uses dialog.confirm

// What was cut is only ever set by its own field.
claim never uses Ledger.set_cut except [cloth_table.set_cut]

// There's no other way to save, which could go around those.
claim never uses Storage.set except [shop.open, shop.change_book]

task guard_unsaved_work {
  run while shop.is_unsaved or typing.is_unfinished

  await router.ask_before_leaving("Leave, and lose what isn’t saved?")
}

view Page() {
  <div
    class="room"
    class.recalling={desk.is_recalling}
    on.keydown={keys.hear_elsewhere(event)}
    on.pointerdown={keys.hear_pointer()}
  >
    <Masthead/>
    <LineBar/>
    <Worktable/>
    <EntryList/>
    <QuestionDialog/>
  </div>
}
