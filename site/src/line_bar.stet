// The one line where everything is typed.
import widgets/shortcuts { KeyCaps }
import ./desk
import ./keys
import ./shop
import ./shortage
import ./single_keys { Key }
import ./typing

live buttons: List<Key> = if desk.is_recalling {
  [:recall, :forward, :correct, :turn, :crib]
} else {
  [:mirror, :correct, :undo, :strike, :unsettled, :recall, :turn, :crib]
}

pub view LineBar() {
  <section
    class="line-bar dark"
    class.correcting={typing.correction is not none}
    aria-label="Typing"
  >
    <form
      on.submit={
        typing.enter()
        typing.focus()
      }
    >
      <label for="line">
        if typing.correction is some(correction) {
          "Correcting {correction.number()}"
        } else {
          "No. {typing.job.ledger.current.entries.size + 1}"
          if typing.job.id != shop.job.id { " for {typing.job.customer}" }
        }
      </label>
      <input
        id="line"
        aria-label="Alteration"
        placeholder="ss l o 1/4"
        autofocus
        autocomplete="off"
        autocapitalize="off"
        spellcheck="false"
        value={typing.line}
        on.input={typing.set_line(value)}
        on.keydown={keys.hear_in_line(event)}
      />
      <button class="primary">"Enter"</button>
    </form>
    <div class="readout">
      // A message has the read-back's place until the next key is typed.
      if desk.message.is_empty() and typing.foreseen is some(foreseen) {
        <p class="preview" class.short={foreseen.is_short} class.girth={foreseen.has_girth}>
          <b>{foreseen.headline}</b><span>{foreseen.detail}</span>
        </p>
      }
      <p role="status">{desk.message}</p>
      <Warning/>
    </div>
    <div class="keys">
      if typing.correction is none {
        for button in @buttons {
          label = if button == :correct and desk.is_recalling {
            "Call it again"
          } else {
            button.label
          }
          <button class="ghost small" aria-label={label} on.click={single_keys.run(button)}>
            <KeyCaps keys={button.keys}/>{label}
          </button>
        }
        <span><KeyCaps keys="up"/><KeyCaps keys="down"/>"Choose an entry"</span>
      } else {
        <button
          class="ghost small"
          aria-label="Leave it as it was"
          on.click={typing.end_correction()}
        >
          <KeyCaps keys="escape"/>"Leave it as it was"
        </button>
      }
    </div>
  </section>
}

// This stays up for as long as any entry is short, however much is typed after it.
view Warning() {
  live short = shortage.short_entries(shop.job.ledger)

  <p role="alert">
    if not @short.is_empty() {
      <b class="too-little">"Too little cloth for no. {@short.map(at => "{at + 1}").join(", ")}"</b>
    }
  </p>
}
