// What can be done about the selected entry, if it's short of cloth or couldn't be read.
import widgets/shortcuts { KeyCaps }
import ./desk
import ./inches
import ./moves { Origin }
import ./seams { Garment }
import ./sharing
import ./shortage { Shortage }
import ./shorthand
import ./single_keys { Key }
import ./waist

pub view Offers(at: Int, short: Shortage) {
  <div class="settling">
    <p>{why_short(at, short)}</p>
    for index, offer in desk.offers key index {
      <button
        class="offer"
        class.chosen={index == desk.offer_index}
        on.click={
          desk.choose_offer(index)
          single_keys.run(:accept)
        }
      >
        <span class="parts">{moves.parts_text(offer.parts, short.move.sides)}</span>
        if index == desk.offer_index { <KeyCaps keys={Key.accept.keys}/> }
      </button>
    }
    if desk.offers.size > 1 {
      <p class="hint">
        <KeyCaps keys="left"/><KeyCaps keys="right"/>"Choose. Each gives the same girth."
      </p>
    }
  </div>
}

fn why_short(at: Int, short: Shortage) -> Text {
  if desk.offers.is_empty() and short.move.origin is some(origin) { return girth_limit(at, origin) }
  has = only(short.available())
  spare = short.move.sides.places(short.move.seam).map(place => desk.shown.spare(place))
  side = if spare.min() == spare.max() { "" } else { " on the {short.side.name}" }
  "{short.move.seam.label} has {has} to give{side}. {what_next(short)}"
}

fn only(amount: Int) -> Text {
  if amount == 0 { "nothing" } else { "only {inches.show(amount)}" }
}

fn girth_limit(at: Int, origin: Origin) -> Text {
  (girth, most) = (origin.call.girth, shortage.most_for(desk.shown, at, origin))
  which = if most.sides != :both {
    "The {most.sides.label}"
  } else if girth.is_limb {
    "Each"
  } else {
    "The"
  }

  name = girth.title.lower_ascii()
  "{which} {name} has {only(most.all_round)} to give all round, so tell the cutter now."
}

fn what_next(short: Shortage) -> Text {
  if not desk.offers.is_empty() { return "Share it:" }
  most = sharing.most_between_them(desk.shown, short)
  if most == short.available() { return "No other seam can help, so tell the cutter now." }
  "Even with its neighbors there’s only {inches.show(most)}, so tell the cutter now."
}

// `kept` is the waist garment that was saved with the words.
pub view Unread(words: Str, kept: Garment?) {
  live waist_garment = waist.garment_for(words, desk.plate, kept: kept)

  // If it could be read with this garment, it may have been entered with none.
  live stumble =
    shorthand.stumble_in(words, waist_garment: @waist_garment) else shorthand.stumble_in(words)

  <div class="settling">
    if @stumble is some(stumble) { <p>{stumble.explain()}</p> }
    <button on.click={single_keys.run(:correct)}>
      "Retype it"<KeyCaps keys={Key.correct.keys}/>
    </button>
    <button on.click={single_keys.run(:accept)}>
      "Keep it as a note for the bench"<KeyCaps keys={Key.accept.keys}/>
    </button>
  </div>
}
