// The apprentice's crib: how to write an entry, the seams' codes, and the single keys.
import widgets/shortcuts
import ./ledger { Ledger }
import ./seams { Garment, Girth, Seam }
import ./single_keys

const examples: List<Text> = [
  "ss l o 1/4",
  "ssloq",
  "left side seam out ¼",
  "th up 1 1/2",
  "ua o e, bl o e",
  "let out the side seams 1/4",
  "take in the chest 1",
  "note pad the chest",
  "a hair more here",
]

pub view Crib() {
  <article class="crib">
    <section class="parts">
      <p>
        <code>"ss"</code>
        <b>"The seam"</b>
        "Two letters, as printed on the plates, or its whole name."
      </p>
      <p>
        <code>"l"</code>
        <b>"The side"</b>
        "l or r, for the wearer’s left or right. Leave it out for both."
      </p>
      <p>
        <code>"o"</code>
        <b>"The way"</b>
        "o or + lets out, and i or - takes in. A hem can go up or down."
      </p>
      <p>
        <code>"1/4"</code>
        <b>"The inches"</b>
        "Or e, q and h for ⅛, ¼ and ½. So 3e is ⅜, and 3q is ¾."
      </p>
    </section>
    <p>
      "A seam’s amount is for each side. So ¼ on both sides makes a girth ½ larger, and so does ¼ on a "
      "center seam, where both halves move. On a plate, the figure under each code is the spare "
      "cloth that’s left in that seam."
    </p>
    <section class="codes">
      for garment in Garment.all { <Codes garment={garment}/> }
    </section>
    <GirthCodes/>
    <section class="halves">
      <div>
        <h3>"Examples"</h3>
        <dl class="examples">
          for line in examples {
            <dt><code>{line}</code></dt><dd>{Ledger().reading_of(line).describe()}</dd>
          }
        </dl>
      </div>
      <div>
        <h3>"Keys, while the line is empty"</h3>
        <shortcuts.Sheet commands={single_keys.commands}/>
      </div>
    </section>
  </article>
}

view Codes(garment: Garment) {
  <div class="codes-{garment.name}">
    <h3>{garment.label}</h3>
    <ul>
      for seam in garment.seams() {
        <li>
          <code>{seam.code}</code>" {seam.label} "
          if seam.girth is some(girth) { <i>{girth.label.lower_ascii()}</i> }
        </li>
      }
    </ul>
  </div>
}

view GirthCodes() {
  <div class="girth-codes">
    <h3>"Girths"</h3>
    <p>
      "A girth’s amount is all the way round, and the page picks its seams, in this order. Only a "
      "sleeve or a knee has a side. "
      <code>"waist"</code>
      " alone goes by the plate that’s showing."
    </p>
    <ul>
      for girth in Girth.all {
        <li>
          <code>{girth.code}</code>" {girth.title} "
          <i>{girth.seams().map(seam => seam.code).join(", ")}</i>
        </li>
      }
    </ul>
  </div>
}
