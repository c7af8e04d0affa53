// The sheet that goes to the workroom with the garments.
import icons { Icon }
import ./bench { Step }
import ./desk
import ./girths { Girths }
import ./inches
import ./plate { Plate }
import ./seams { Garment }
import ./shop
import ./shortage

live overdrafts = shortage.overdrafts(desk.shown)

pub view BenchSheet() {
  <article class="bench-sheet">
    <header>
      <hgroup class.long={shop.job.customer.size + shop.job.cloth.size > 80}>
        <h2>"Bench sheet for {shop.job.customer}"</h2>
        <p>{[shop.job.cloth, desk.fitting_name].filter(part => not part.is_empty()).join(" · ")}</p>
      </hgroup>
      <button on.click={Window.print()}><Icon name={icons.printer}/>"Print"</button>
    </header>
    <div class="contents">
      if desk.entries.all(entry => entry.now is :struck) {
        <p class="muted">
          "There’s no work yet. Whatever is called will be set out here, in the order to sew it."
        </p>
      }
      if not @overdrafts.is_empty() or not desk.unsettled.is_empty() { <Queries/> }
      if desk.entries.any(entry => entry.now is :note(_)) { <Notes/> }
      for garment in Garment.all { <Work garment={garment}/> }
    </div>
  </article>
}

view Queries() {
  <section class="queries">
    <h3>"Ask the cutter before you start"</h3>
    for overdraft in @overdrafts key (overdraft.seam, overdraft.sides) {
      <p>
        "{overdraft.seam.label}, {overdraft.sides.label}: {inches.show(overdraft.amount)} short. "
        "Earlier fittings let out more than was cut."
      </p>
    }
    for at in desk.unsettled {
      entry = desk.entries.get(at) else continue
      <p>
        <span class="balloon">"{at + 1}"</span>" "
        if entry.now is :unread(words) {
          <q>{words}</q>
        } else {
          "{entry.now.describe()} There’s too little cloth."
        }
      </p>
    }
  </section>
}

view Notes() {
  <section class="notes">
    <h3>"Notes"</h3>
    for at, entry in desk.entries key at {
      if entry.now is :note(words) {
        <p><span class="balloon">"{at + 1}"</span>" "<q>{words}</q></p>
      }
    }
  </section>
}

view Work(garment: Garment) {
  live fitting = desk.shown.current
  live stages = bench.stages(@fitting, garment)

  if not @stages.is_empty() {
    <section class="work">
      <header><h3>{garment.label}</h3><Girths fitting={@fitting} garment={garment}/></header>
      for stage in @stages {
        <h4>{stage.label}" "<i>{stage.advice}</i></h4>
        <ol>
          for step in bench.steps(@fitting, stage) key (step.seam, step.sides) {
            <StepRow step={step}/>
          }
        </ol>
      }
      <Plate ledger={desk.shown} garment={garment} on.select={desk.select(value)}/>
    </section>
  }
}

view StepRow(step: Step) {
  live least = step.sides.places(step.seam).map(place => desk.shown.spare(place)).min() else 0

  <li class="step" class.short={@least < 0}>
    <span class="tick"></span>
    <span class="where">"{step.seam.label}, {step.sides.label}"</span>
    <b class="what">{step.what_text()}</b>
    <span class="leaves">
      if @least < 0 {
        "{inches.show(-@least)} short"
      } else {
        "leaves {desk.shown.spare_text(step.seam, step.sides)}"
      }
    </span>
    <span class="numbers">
      for number in step.numbers { <span class="balloon">"{number}"</span> }
    </span>
  </li>
}
