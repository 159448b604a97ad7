// The screen on which the century is played.
import ../picture/scene { Scene }
import ../session
import ./masthead { Masthead }
import ./trouble { TroubleCard }

pub view Office() {
  <div class="office">
    <Masthead game={session.game}/>
    <main>
      <div class="desk" id="desk" tabindex="-1">
        <Scene
          game={session.game}
          is_turning={session.turns_valve}
          on.grip={session.toggle_valve()}
        />
        if session.game.phase() is :trouble(trouble) { <TroubleCard trouble={trouble}/> }
      </div>
    </main>
  </div>
}
