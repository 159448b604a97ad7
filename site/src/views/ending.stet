// The last screen, on which the works are dug up.
import extra/data_table
import ../century { Dig }
import ../epilogue
import ../events { Sign }
import ../works_numbers { WorksNumber }
import ./ancestry { Ancestry }
import ./erasing { ask_to_erase }
import ./letter { Letter }
import ./sharing { CopyLink }

pub view Ending(dig: Dig, works: WorksNumber) {
  live customs = dig.lore.customs

  // The last note may have been left from far down the page.
  task start_at_the_top { Window.scroll("html", 0, 0) }

  <main class="ending">
    <header>
      <p class="dates">"2000 · The diggers come to works no. {works}"</p>
      <h1 tabindex="-1" autofocus>{epilogue.valve_truth(dig.plumbing)}</h1>
      <p class="summary">
        "{epilogue.valve_record(dig)} The staff invented {@customs.size.with_noun("custom", "customs")}, "
        "and held to {dig.lore.handbook().size} at the end. You leave "
        "{epilogue.town_name(dig.gauges.people)} of {dig.gauges.people.with_commas()} people."
        if dig.lore.edition.has_theories() { " {epilogue.pipes_proved(dig)}" }
      </p>
    </header>
    <Ancestry dig={dig}/>
    <Laws dig={dig}/>
    if dig.lore.edition.has_theories() { <Theories dig={dig}/> }
    <section class="notes" aria-label="The notes">
      <h2>"All that was ever handed down"</h2>
      <div>
        for keeper, note in dig.notes key keeper { <Letter note={note} keeper={keeper}/> }
      </div>
    </section>
    <footer>
      <button class="primary" on.click={await ask_to_leave()}>"Keep another works"</button>
      <button on.click={await ask_to_begin_again(works)}>
        "Keep these again, knowing what you know"
      </button>
      <CopyLink works={works}/>
    </footer>
  </main>
}

const loss = "Its notes, its customs and this ending will be lost."

fn ask_to_leave() {
  await ask_to_erase("Erase this century, and keep another works?", loss: loss, accept: "Erase it")
}

fn ask_to_begin_again(works: WorksNumber) {
  await ask_to_erase(
    "Erase this century, and keep these works again?",
    loss: loss,
    accept: "Erase it and begin again",
    next: works,
  )
}

view Laws(dig: Dig) {
  live columns = [
    data_table.column("sign", "Sign", sortable: false, width: 160),
    data_table.column("cause", "True cause", sortable: false, width: 220),
    data_table.column("timing", "When", sortable: false, width: 150),
    data_table.column("seen", "Times seen", width: 130, numeric: true),
    data_table.column("put_down_to", "Put down to", sortable: false),
  ]
  live rows = Sign.all.map(sign => epilogue.law_row(dig, sign))
  live table = data_table.table(@rows, row => row.sign, @columns, is_paged: false)

  <section class="paper laws">
    <h2>"The seven laws, unchanged since 1900"</h2>
    <data_table.Table table={@table} label="The laws of the plumbing"/>
  </section>
}

view Theories(dig: Dig) {
  live columns = [
    data_table.column("theory", "Theory", sortable: false),
    data_table.column("keeper", "First forecast by", sortable: false, width: 190),
    data_table.column("came_true", "Came true", width: 130, numeric: true),
    data_table.column("failed", "Failed", width: 110, numeric: true),
    data_table.column("verdict", "Verdict", width: 220),
  ]
  live rows = epilogue.theory_rows(dig)
  live table = data_table.table(@rows, row => row.theory, @columns, is_paged: false)

  <section class="paper theories">
    <h2>"The keepers’ own theories"</h2>
    if @rows.is_empty() {
      <p>"No keeper ever made a forecast."</p>
    } else {
      <data_table.Table table={@table} label="The keepers’ theories"/>
    }
  </section>
}
