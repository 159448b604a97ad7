// The screen on which the century is played.
import ../picture/scene { Scene }
import ../session
import ./logbook { Logbook }
import ./masthead { Masthead }
import ./report { Report }
import ./trouble { TroubleCard }

pub view Office() {
  <div class="office">
    <Masthead game={session.game}/>
    <main>
      <div class="desk" id="desk" tabindex="-1">
        <Scene
          game={session.game}
          is_turning={session.turns_valve}
          on.grip={session.toggle_valve()}
        />
        <Report/>
        if session.game.phase() is :trouble(trouble) { <TroubleCard trouble={trouble}/> }
      </div>
      <div class="papers">
        <Logbook game={session.game}/>
      </div>
    </main>
  </div>
}
