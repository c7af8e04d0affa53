// The middle of the screen, where the plates and sheets lie.
import widgets/tabs
import ./bench_sheet { BenchSheet }
import ./cloth_table { ClothTable }
import ./crib { Crib }
import ./desk { Leaf }
import ./girths { Girths }
import ./plate { Plate }
import ./seams { Garment }
import ./typing

fn title(leaf: Leaf) -> Text {
  match leaf {
    :plate(garment) => garment.label
    :bench => "Bench sheet"
    :cloth => "Spare cloth"
    :crib => "Shorthand"
  }
}

pub view Worktable() {
  <main>
    <tabs.Tabs
      id="leaves"
      aria-label="Plates and sheets"
      items={desk.leaves}
      selected={desk.leaf}
      on.select={desk.turn_to(value)}
      on.keydown={if event.key is "ArrowLeft" | "ArrowRight" { event.stop_propagation() }}
    >
      view label(leaf) { {title(leaf)} }
    </tabs.Tabs>
    <tabs.Panel id="leaves" class="leaf" key={desk.leaf}>
      match desk.leaf {
        :plate(garment) => <WorkingPlate garment={garment}/>
        :bench => <BenchSheet/>
        :cloth => <ClothTable/>
        :crib => <Crib/>
      }
    </tabs.Panel>
  </main>
}

view WorkingPlate(garment: Garment) {
  <Plate
    ledger={desk.shown}
    garment={garment}
    selected={desk.selected}
    named={typing.foreseen?.places else []}
    on.select={desk.select(value)}
    on.point={typing.begin_at(value)}
  />
  <Girths fitting={desk.shown.current} garment={garment}/>
}
