// The middle of the screen, where the plates lie.
import widgets/tabs
import ./desk
import ./girths { Girths }
import ./plate { Plate }
import ./seams { Garment }
import ./typing

pub view Worktable() {
  <main>
    <tabs.Tabs
      id="leaves"
      aria-label="Plates and sheets"
      items={Garment.all}
      selected={desk.garment}
      on.select={desk.show_plate(value)}
    >
      view label(garment) { {garment.label} }
    </tabs.Tabs>
    <tabs.Panel id="leaves" class="leaf">
      <Plate
        ledger={desk.shown}
        garment={desk.garment}
        selected={desk.selected}
        named={typing.foreseen?.places else []}
        on.select={desk.select(value)}
        on.point={typing.begin_at(value)}
      />
      <Girths fitting={desk.shown.current} garment={desk.garment}/>
    </tabs.Panel>
  </main>
}
