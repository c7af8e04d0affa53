// A yes-or-no question, which gives way if the cutter calls something more.
import page
import widgets/dialog
import ./keys

data Question { title: Text, detail: Text, accept: Text, is_destructive: Bool }

var asked: Question? = none
var is_accepted = false

// Waits for the answer. `accept` is the label of the button that says yes.
pub fn ask(title: Str, detail: Str, accept: Str, is_destructive: Bool = false) -> Bool {
  @asked = Question { title, detail, accept, is_destructive }
  await until @asked is none
  @is_accepted
}

fn answer(is_yes: Bool) {
  @is_accepted = is_yes
  @asked = none
}

fn hear_key(event: KeyEvent) {
  // Nothing that's typed is taken for a yes.
  claim before answer(is_yes) { not is_yes }

  keys.hear_over_question(event, () => answer(false))

  // Past the last button, the browser would take the focus out of the page, and a call with it.
  if event.key == "Tab" {
    event.prevent_default()
    Window.focus(if page.exists("#question-no:focus") { "question-yes" } else { "question-no" })
  }
}

pub view QuestionDialog() {
  if @asked is some(asked) {
    <dialog.AlertDialog
      class="confirm"
      aria-labelledby="question-title"
      aria-describedby="question-detail"
      on.close={answer(false)}
      on.keydown={hear_key(event)}
    >
      <h2 id="question-title">{asked.title}</h2>
      <p id="question-detail">{asked.detail}</p>
      <div class="confirm-buttons">
        <button id="question-no" autofocus on.click={answer(false)}>"Cancel"</button>
        <button
          id="question-yes"
          class={if asked.is_destructive { "danger" } else { "primary" }}
          on.click={answer(true)}
        >
          {asked.accept}
        </button>
      </div>
    </dialog.AlertDialog>
  }
}
