// The saved order book, and which of its jobs this tab has open.
import storage
import ./book
import ./ledger { Ledger }

// A fitting can't be called again once the customer has left, so it has to outlast a crash.
live saved = storage.slot("book", book.samples(), area: :unsent)

var open_id = 1

pub live job = @saved.value.jobs[@saved.value.position_of(@open_id)]

pub fn change_ledger<R: Owned>(change: pure fn(edit Ledger) -> R) -> R {
  id = @job.id
  @saved.change(it => change(edit it.jobs[it.position_of(id)].ledger))
}
