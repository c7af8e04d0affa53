// The top of the screen says whose fitting this is, and which.
import ./customers { CustomerMenu }
import ./desk
import ./question
import ./shop
import ./typing

pub view Masthead() {
  <header class="masthead">
    <h1>"Fitting Room Shorthand"</h1>
    <CustomerMenu/>
    <p class="cloth">{shop.job.cloth}</p>
    <div class="segmented" role="group" aria-label="Fittings">
      for index in 0..=shop.job.ledger.past.size {
        <button aria-pressed={index == desk.shown.past.size} on.click={desk.recall(index)}>
          "Fitting {index + 1}"
        </button>
      }
    </div>
    if shop.job.ledger.can_reopen() {
      <button on.click={reopen()}>"Reopen fitting {shop.job.ledger.past.size}"</button>
    }
    if not shop.job.ledger.can_reopen() or not shop.job.ledger.current.entries.is_empty() {
      <button disabled={desk.is_recalling or desk.entries.is_empty()} on.click={finish()}>
        "Finish fitting"
      </button>
    }
    if shop.is_unreadable {
      <p class="alert danger">"The saved order book couldn’t be read, so these are the samples."</p>
    }
    if shop.is_unsaved {
      <p class="alert danger">
        "Your latest changes aren’t saved. Print the bench sheet before you leave."
      </p>
    }
    if shop.is_standing_in {
      <p class="alert danger">
        "The customer that was open has been removed. Choose one to go on."
      </p>
    }
  </header>
}

action finish() {
  skip if running

  if typing.is_unfinished {
    desk.say("Enter the line before the fitting is finished.")
    return typing.focus()
  }

  (job, index) = (shop.job.id, shop.job.ledger.past.size)
  if not desk.unsettled.is_empty() { return ask_to_settle() }
  detail = "Its alterations then count as sewn, and whatever is typed next begins a new fitting."
  if not await question.ask("Finish this fitting?", detail: detail, accept: "Finish") { return }

  // Another tab may have changed the book while the question was up.
  if shop.job.id != job or shop.job.ledger.past.size != index { return }
  is_closed =
    shop.change_ledger(ledger => ledger.close_fitting()) else return desk.say_out_of_date()
  if not is_closed { return ask_to_settle() }
  desk.recall(index)
  desk.turn_to(:bench)
  typing.focus()
}

fn ask_to_settle() {
  if desk.unsettled.first() is some(at) {
    desk.select(at)
    desk.say("Settle no. {at + 1} before the fitting is finished.")
  }

  typing.focus()
}

fn reopen() {
  shop.change_ledger(ledger => ledger.reopen_fitting()) else return desk.say_out_of_date()
  desk.recall(shop.job.ledger.past.size)
  typing.focus()
}
