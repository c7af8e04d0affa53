// What a fitting does to a garment's girths.
import ./bench
import ./inches
import ./ledger { Fitting }
import ./seams { Garment }

pub view Girths(fitting: Fitting, garment: Garment) {
  <ul class="girths" aria-label="Changes in girth">
    for change in bench.girth_changes(fitting, garment) key change.label() {
      <li class.out={change.amount > 0} class.in={change.amount < 0}>
        "{change.label()} "
        if change.amount == 0 {
          <i>"as it is"</i>
        } else {
          <b>{inches.show_signed(change.amount)}</b>
        }
      </li>
    }
  </ul>
}
