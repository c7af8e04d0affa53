// The entries of a fitting, in the order that they were called.
import ./calls { Phrase }
import ./desk
import ./entry { Entry }
import ./settling
import ./shortage

pub view EntryList() {
  task keep_selection_in_view {
    restart on desk.selected, desk.entries

    // On a phone the list is part of the page, and scrolling to it would hide the plate.
    if Window.matches_media("(width >= 60rem)") { Window.scroll_into_view("selected-entry") }
  }

  <aside aria-label="Entries">
    <header>
      <h2>{desk.fitting_name}</h2>
      if desk.is_recalling {
        <span class="badge">"Sewn"</span>
      } else if not desk.unsettled.is_empty() {
        <span class="badge warning">"{desk.unsettled.size} to settle"</span>
      }
    </header>
    if desk.entries.is_empty() {
      <p class="invitation">
        "Nothing has been called yet. Type a seam, a side, "
        <code>"o"</code>
        " or "
        <code>"i"</code>
        " and an amount, such as " <code>"ss l o 1/4"</code> ", then press Enter."
      </p>
    }
    <ol>
      for at, entry in desk.entries key at { <EntryRow at={at} entry={entry}/> }
    </ol>
  </aside>
}

view EntryRow(at: Int, entry: Entry) {
  live is_selected = desk.selected == at
  live short = shortage.find(desk.shown, at)

  <li
    id={if @is_selected { "selected-entry" } else { none }}
    class="entry"
    class.selected={@is_selected}
    class.short={@short is not none}
    class.unread={entry.now is :unread(_)}
  >
    <button class="plain" type="button" aria-pressed={@is_selected} on.click={desk.select(at)}>
      <span class="balloon">"{at + 1}"</span>
      <span class="words"><Words entry={entry}/></span>
      if @short is not none {
        <span class="flags">
          for flag in shortage.flags(desk.shown, at) { <span class="flag">{flag}</span> }
        </span>
      }
      if entry.now is :unread(_) { <span class="flag">"to settle"</span> }
    </button>
    if @is_selected and not desk.is_recalling and @short is some(short) {
      <settling.Offers at={at} short={short}/>
    }
    if @is_selected and entry.now is :unread(words) {
      <settling.Unread words={words} kept={entry.waist_garment()}/>
    }
  </li>
}

view Words(entry: Entry) {
  match entry.now {
    :alteration(listed) => for i, phrase in calls.phrases_in(listed) key i {
      <PhraseWords phrase={phrase}/>
    }
    :note(words) => <span><b>"Note"</b>": {words}"</span>
    :unread(words) => <q>{words}</q>
    :struck => <del>{entry.first_words}</del>
  }
}

view PhraseWords(phrase: Phrase) {
  if phrase.call is :girth(call) {
    <span>
      <b>{call.girth.title}</b>"{call.sides_text()}: "<span class="what">{call.what_text()}</span>
    </span>
  }
  for i, move in phrase.moves key i {
    <span class.dealt={phrase.call is :girth(_)}>
      <b>{move.seam.label}</b>
      ", {move.sides.label}: "
      <span class="what">{move.what_text()}</span>
    </span>
  }
}
