// The screen on which the century is played.
import ../keys
import ../picture/scene { Scene }
import ../plan
import ../session
import ../works_numbers { WorksNumber }
import ./handbook { Handbook }
import ./handover { Handover, Jottings }
import ./letter { Arrival, Letter }
import ./logbook { Logbook }
import ./masthead { Masthead }
import ./notebook { Notebook }
import ./report { Report }
import ./sharing
import ./trouble { TroubleCard }

action take_keys() {
  skip if running

  keys.give_to(session.game.keeper())
  await next_draw()
  Window.focus("desk")
  Window.scroll("html", 0, 0)
}

pub view Office(works: WorksNumber) {
  live keeper = session.game.keeper()
  live note = session.game.inherited_note()

  <div class="office">
    <Masthead game={session.game} works={works}/>
    <main>
      <div class="desk" id="desk" tabindex="-1">
        <div
          class="foreground"
          style.--picture-width={scene.width}
          style.--picture-height={scene.height}
        >
          <div class="window">
            <Scene
              game={session.game}
              is_turning={plan.is_valve_turning(session.game)}
              on.grip={plan.toggle_valve(session.game)}
            />
          </div>
          <Report/>
          if session.game.phase() is :trouble(trouble) { <TroubleCard trouble={trouble}/> }
        </div>
        if session.game.phase() is :trouble(_) { <Jottings/> } else { <Handover/> }
      </div>
      <div class="rules"><Handbook/></div>
      <div class="papers">
        <section class="paper" aria-label="The note you found">
          <h2 class="caption">"The note you found"</h2>
          <Letter note={@note} keeper={@keeper}/>
        </section>
        if session.game.lore.edition.has_theories() { <Notebook/> }
        <Logbook game={session.game}/>
      </div>
    </main>
    if keys.is_arriving(session.game) and not sharing.is_asking {
      <Arrival note={@note} keeper={@keeper} on.close={take_keys()}/>
    }
  </div>
}
