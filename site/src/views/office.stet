// The screen on which the century is played.
import ../picture/scene { Scene }
import ../session { WorksNumber }
import ./handbook { Handbook }
import ./handover { Handover, Jottings }
import ./letter { Arrival, Letter }
import ./logbook { Logbook }
import ./masthead { Masthead }
import ./notebook { Notebook }
import ./report { Report }
import ./sharing
import ./trouble { TroubleCard }

action take_keys() {
  skip if running

  session.take_keys()
  await next_draw()
  Window.focus("desk")
  Window.scroll("html", 0, 0)
}

pub view Office(works: WorksNumber) {
  live keeper = session.game.keeper()
  live note = session.game.inherited_note()

  <div class="office">
    <Masthead game={session.game} works={works}/>
    <main>
      <div class="desk" id="desk" tabindex="-1">
        <div class="foreground">
          <div class="window">
            <Scene
              game={session.game}
              is_turning={session.is_valve_turning}
              on.grip={session.toggle_valve()}
            />
          </div>
          <Report/>
          if session.game.phase() is :trouble(trouble) { <TroubleCard trouble={trouble}/> }
        </div>
        if session.game.phase() is :trouble(_) { <Jottings/> } else { <Handover/> }
      </div>
      <div class="rules"><Handbook/></div>
      <div class="papers">
        <section class="paper" aria-label="The note you found">
          <h2 class="caption">"The note you found"</h2>
          <Letter note={@note} keeper={@keeper}/>
        </section>
        if session.game.lore.edition.has_theories() { <Notebook/> }
        <Logbook game={session.game}/>
      </div>
    </main>
    if session.is_arriving and not sharing.is_asking {
      <Arrival note={@note} keeper={@keeper} on.close={take_keys()}/>
    }
  </div>
}
