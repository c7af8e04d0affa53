// The account of every seam's spare cloth, where what was cut can be set right.
import fields
import extra/data_table { column }
import ./desk
import ./inches
import ./ledger { Ledger, cloth_left, let_out }
import ./moves { Sides }
import ./seams { Place, Seam }
import ./shop
import ./typing

data Row {
  garment: Text,
  name: Text,
  seam: Seam,
  sides: Sides,
  cut: inches.Length,
  earlier: Int,
  now: Int,
  spare: Int,
}

pub Row is fields.Fields

// A center seam has one row, since its two sides are cut together and move together.
fn rows(ledger: Ledger) -> List<Row> {
  Seam.all.flat_map(seam => {
    sides: List<Sides> = if seam.is_center() { [:both] } else { [:left, :right] }
    sides.map(it => row_for(ledger, seam, it))
  })
}

fn row_for(ledger: Ledger, seam: Seam, sides: Sides) -> Row {
  // A row adds up, from what was cut to what's spare on its own side.
  spec own = Place { seam, side: if sides == :right { :right } else { :left } }
  claim result.cut == ledger.cut_at(own) and result.spare == cloth_left(ledger, own)
  claim result.now == -let_out(ledger.current, own)
  claim result.cut + result.earlier + result.now == result.spare

  place = sides.places(seam)[0]
  Row {
    garment: seam.garment.label,
    name: "{seam.label}, {sides.label}",
    seam,
    sides,
    cut: ledger.cut_at(place),
    earlier: ledger.spare_before(place) - ledger.cut_at(place),
    now: -ledger.current.used_at(place),
    spare: ledger.spare(place),
  }
}

pub view ClothTable() {
  live columns = [
    column("name", "Seam", width: 280),
    column("garment", "Garment", width: 100),
    column("cut", "As cut", width: 120, searchable: false),
    column("earlier", "Earlier fittings", width: 130, searchable: false),
    column("now", "This fitting", width: 110, searchable: false),
    column("spare", "Spare", width: 90, searchable: false),
  ]
  live all_rows = rows(desk.shown)
  live table = data_table.table(@all_rows, it => it.name, @columns, is_paged: false)

  <div class="cloth-table">
    <header>
      <p>
        "Each suit starts with the usual inlays. Where this one was cut differently, type the inches."
      </p>
      <data_table.Search table={@table} label="Find a seam"/>
    </header>
    <data_table.Table table={@table} label="Spare cloth" cards={false} class="rows">
      view cell(it, field) {
        match field {
          "name" => <span><code>{it.seam.code}</code>" {it.name}"</span>
          "garment" => "{it.garment}"
          "cut" => <CutField key={shop.job.id} row={it}/>
          "earlier" => <Change amount={it.earlier}/>
          "now" => <Change amount={it.now}/>
          else => <b class="figure" class.danger={it.spare < 0}>{inches.show(it.spare)}</b>
        }
      }
    </data_table.Table>
  </div>
}

view Change(amount: Int) {
  <span class="figure">
    if amount == 0 { "·" } else { {inches.show_signed(amount)} }
  </span>
}

view CutField(row: Row) {
  <input
    aria-label="{row.name}, as cut"
    value={inches.spell(row.cut)}
    on.change={set_cut(row, value)}
    on.keydown.enter.prevent={typing.focus()}
  />
}

fn set_cut(row: Row, typed: Str) {
  length = inches.read(typed)
    else return desk.say("“{typed}” isn’t a length from 0 to 4 inches, so the figure is unchanged.")

  places = row.sides.places(row.seam)
  shop.change_ledger(ledger => {
    for place in places { ledger.set_cut(place, length) }
  }) else return desk.say_out_of_date()

  // The cutter should hear of this now, and not only from the bench sheet.
  over = places.map(place => -shop.job.ledger.spare_before(place)).max() else 0
  warning = if over > 0 {
    " The finished fittings let out {inches.show(over)} more than that."
  } else {
    ""
  }

  desk.say("{row.name}: cut with {inches.show(length)} spare.{warning}")
}
