// A garment's pieces, laid open as if seen from behind, so the wearer's left is on the left.
import ./callouts { Callout }
import ./curves { Point }
import ./inches
import ./ledger { Ledger }
import ./patterns
import ./seams { Garment, Place, Seam, Side }

// `named` are the places in the line that's being typed. Clicks on the drawing only repeat what the
// keys do, so it stays one picture to a screen reader.
pub view Plate(
  ledger: Ledger,
  garment: Garment,
  selected: Int? = none,
  named: [Place] = [],
  on.select: Int,
  on.point: Place,
) {
  <figure class="plate">
    <div class="drawing">
      <span class="hand left">"Wearer’s left"</span>
      <svg viewBox="-620 0 1240 616" role="img" aria-label="{garment.label} pieces">
        <Rulings garment={garment}/>
        for side in Side.all {
          <g class="half-{side.name}">
            <Pieces
              ledger={ledger}
              garment={garment}
              side={side}
              named={named}
              on.point={on.point(value)}
            />
            for callout in callouts.lay_out(ledger, garment, side) key (callout.at, callout.seam) {
              <Balloon
                callout={callout}
                side={side}
                is_selected={selected == callout.at}
                on.click={on.select(callout.at)}
              />
            }
          </g>
        }
      </svg>
      <span class="hand">"Wearer’s right"</span>
    </div>
    <figcaption>
      <b>"Plate {garment.plate}. The {garment.label}"</b>
      <span>"Under each code, the inches to spare."</span>
      <Unplaced ledger={ledger}/>
    </figcaption>
  </figure>
}

// The shapes are reflected for the left half, but the lettering is only moved there.
view Pieces(ledger: Ledger, garment: Garment, side: Side, named: [Place], on.point: Place) {
  live places = garment.seams().map(seam => Place { seam, side })

  <g class="pieces" transform="scale({if side == :left { -1 } else { 1 }} 1)">
    for piece in patterns.pieces(garment) key piece.name {
      <path class="piece" d={piece.outline()}/>
      <path class="marks" d={piece.marks}/>
    }
    for place in @places key place.seam {
      <Inlay ledger={ledger} place={place} is_named={named.has(place)}/>
    }
  </g>
  for piece in patterns.pieces(garment) key piece.name {
    at = Point { x: F64(piece.name_at.0), y: F64(piece.name_at.1) }.on(side)
    <text class="piece-name" x={at.x} y={at.y}>{piece.name}</text>
  }
  for place in @places key place.seam {
    <SeamLabel ledger={ledger} place={place} on.click={on.point(place)}/>
  }
}

view Rulings(garment: Garment) {
  <line class="center-line" x1="0" x2="0" y1="10" y2="594"/>
  for y in patterns.levels(garment) {
    <line class="level" x1="-610" x2="610" y1={y} y2={y}/>
  }
}

// Seams are drawn far wider than life, so that a sixteenth shows, but not so wide that they would
// cover the next piece.
fn drawn_width(sixteenths: Int) -> F64 { 1.2 * F64(sixteenths.clamp(-32, 32)) }

// The spare cloth that a seam came with, and the chalk line that it's to be moved to.
view Inlay(ledger: Ledger, place: Place, is_named: Bool) {
  live came_with = drawn_width(max(0, ledger.spare_before(place)))
  live moved = ledger.current.used_at(place)

  <g
    class="seam-{place.seam.name}"
    class.out={@moved > 0}
    class.in={@moved < 0}
    class.short={ledger.spare(place) < 0}
  >
    for i, curve in patterns.curves_of(place.seam) key i {
      <polygon class="inlay" points={curve.band(0.0, @came_with)}/>
      if is_named { <polyline class="named" points={curve.line(0.0)}/> }
      if @moved != 0 {
        <polygon class="moved" points={curve.band(0.0, drawn_width(@moved))}/>
        <polyline class="chalk" points={curve.line(drawn_width(@moved))}/>
      }
    }
  </g>
}

// A seam's code, over the spare cloth that it has left.
view SeamLabel(ledger: Ledger, place: Place, on.click) {
  live at = patterns.curves_of(place.seam)[0].beside(0.5, -25.0).on(place.side)
  live spare = ledger.spare(place)

  <g
    role="presentation"
    class="seam-label label-{place.seam.name}"
    class.short={@spare < 0}
    transform="translate({@at.text()})"
    on.click={on.click()}
  >
    <title>{place.seam.label}</title>
    <text class="code" y="-5">{place.seam.code}</text>
    <text class="spare" y="17">{inches.show(@spare)}</text>
  </g>
}

view Balloon(callout: Callout, side: Side, is_selected: Bool, on.click) {
  live tip = callout.tip.on(side)
  live center = callout.balloon.on(side)

  <g
    role="presentation"
    class="callout"
    class.out={callout.amount > 0}
    class.in={callout.amount < 0}
    class.short={callout.is_short}
    class.selected={is_selected}
    on.click={on.click()}
  >
    <polyline
      class="leader"
      points="{@tip.text()} {callout.elbow.on(side).text()} {@center.text()}"
    />
    <circle class="tip" cx={@tip.x} cy={@tip.y} r="3.5"/>
    <g transform="translate({@center.text()})">
      <circle class="ring" r="15"/>
      <text class="numeral" y="6.5">"{callout.at + 1}"</text>
      <text class="amount" y={if @center.y < @tip.y { -22 } else { 37 }}>
        {inches.show_signed(callout.amount)}
      </text>
    </g>
  </g>
}

// This many characters of footnotes still leave the drawing most of the plate.
const footnote_room = 300

// Notes and unread lines have no seam to point at, so they're footnotes on every plate. Half a note
// could mislead, so one that's too long for its part of the room has only its number.
view Unplaced(ledger: Ledger) {
  live count = ledger.current.entries.count(entry => entry.now is :unread(_) | :note(_))

  <p class="unplaced">
    for at, entry in ledger.current.entries key at {
      if entry.now is :unread(words) | :note(words) {
        <span class.unread={entry.now is :unread(_)}>
          <span class="balloon">"{at + 1}"</span>
          if words.char_count() * @count <= footnote_room { " {words}" }
        </span>
      }
    }
  </p>
}
