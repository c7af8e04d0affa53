// The one line where everything is typed.
import ./desk

pub view LineBar() {
  <section class="line-bar dark" aria-label="Typing">
    <form on.submit={desk.enter()}>
      <label for="line">"No. {desk.shown.current.entries.size + 1}"</label>
      <input
        id="line"
        aria-label="Alteration"
        placeholder="ss l o 1/4"
        autofocus
        autocomplete="off"
        autocapitalize="off"
        spellcheck="false"
        value={desk.line}
        on.input={desk.set_line(value)}
      />
      <button class="primary">"Enter"</button>
    </form>
  </section>
}
