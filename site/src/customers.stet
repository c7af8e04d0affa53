// Choosing, adding, renaming and removing customers.
import icons { Icon }
import page
import widgets/dialog
import widgets/menus { Menu, MenuItem, RadioItem }
import ./book { Job }
import ./desk
import ./keys
import ./question
import ./shop
import ./typing

// The form is for a new customer if `id` is none.
data Details { id: Int? = none, customer: Text = "", cloth: Text = "" }

var form: Details? = none

// No key leaves a menu's box, so the focus is kept inside it, on a group that hears them first.
pub view CustomerMenu() {
  <div
    class="customers"
    on.focusin={if page.exists("[role=menu]:focus") { Window.focus("customer-items") }}
  >
    <Menu id="customers" class="customer" popup_label="Customers">
      view label() {
        <span>{shop.job.customer}</span><Icon name={icons.chevron_down}/>
      }
      <div id="customer-items" role="group" tabindex="-1" on.keydown={keys.hear_over_menu(event)}>
        <Items/>
      </div>
    </Menu>
  </div>
  if @form is some(details) { <DetailsDialog first={details}/> }
}

view Items() {
  for job in shop.jobs {
    <RadioItem checked={job.id == shop.job.id} on.click={open(job.id)}>{job.customer}</RadioItem>
  }
  <hr/>
  <MenuItem on.click={@form = Details {}}>"New customer…"</MenuItem>
  <MenuItem on.click={@form = details_of(shop.job)}>"Change name or cloth…"</MenuItem>
  <MenuItem disabled={shop.jobs.size == 1} on.click={remove(shop.job)}>
    "Remove this customer…"
  </MenuItem>
}

view DetailsDialog(first: Details) {
  var draft = first
  live title = if first.id is none { "New customer" } else { "Change name or cloth" }

  <dialog.AlertDialog aria-label={@title} on.close={@form = none}>
    <h2>{@title}</h2>
    <form on.submit={save(@draft)}>
      <label>"Name" <input autofocus value={edit @draft.customer}/></label>
      <label>"Cloth" <input placeholder="Brown tweed, 14 oz" value={edit @draft.cloth}/></label>
      <footer>
        <button type="button" on.click={@form = none}>"Cancel"</button>
        <button class="primary" disabled={@draft.customer.is_blank()}>"Save"</button>
      </footer>
    </form>
  </dialog.AlertDialog>
}

fn details_of(job: Job) -> Details {
  Details { id: job.id, customer: job.customer, cloth: job.cloth }
}

fn open(id: Int) {
  typing.break_off_correction()
  shop.open(id)
  desk.recall(shop.job.ledger.past.size)
  typing.focus()
}

fn save(details: Details) {
  @form = none
  (customer, cloth) = (details.customer.trim(), details.cloth.trim())
  if details.id is some(id) {
    shop.rename(id, customer, cloth)
  } else {
    open(shop.add(customer, cloth))
  }
}

action remove(job: Job) {
  skip if running

  detail = "Every fitting of this suit goes too, and that can’t be undone."
  if await question.ask(
    "Remove {job.customer}?",
    detail: detail,
    accept: "Remove",
    is_destructive: true,
  ) {
    typing.end_correction()
    shop.remove(job.id)
    open(shop.jobs[0].id)
  }
}
