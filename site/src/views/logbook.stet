// The present keeper's own record, newest first.
import icons { Icon }
import ../calendar { deed_year, sign_year, years_for }
import ../century { Century }
import ../events { Sign }
import ../journal
import ../phrases
import ../session
import ../theories { Theory }
import ./symbols { sign_icon }

pub view Logbook(game: Century) {
  <section class="paper logbook" aria-label="Your logbook">
    <h2 class="caption">"Your logbook"</h2>
    <ol class="bare">
      for entry in journal.logbook(game).reversed() {
        for sign in entry.signs {
          <li class="sign" class.welcome={sign.is_welcome}>
            <b>"{sign_year(entry.turn)} "</b>
            <span>
              <Icon name={sign_icon(sign)}/>{phrases.capitalized(phrases.noun(sign))}
            </span>
            <Offers sign={sign} offered={journal.explanations(game, sign, entry.turn)}/>
          </li>
        }
        <li><b>"{deed_year(entry.turn)} "</b><span>{entry.deeds}</span></li>
      }
    </ol>
    if journal.finding(game) is some(finding) {
      <p class="finding">{finding}</p>
    } else {
      <p class="aside">"Once in your term, the analyst will date the cause of a fresh sign."</p>
    }
    <p class="aside">"This book leaves when you do."</p>
  </section>
}

view Offers(sign: Sign, offered: [Theory]) {
  if not offered.is_empty() {
    <div class="offers" role="group" aria-label="Theories that would explain {phrases.noun(sign)}">
      for theory in offered key phrases.sentence(theory) {
        is_held = session.game.stakes.held.has(theory)
        <button
          class="plain offer"
          class.held={is_held}
          data-tip={phrases.sentence(theory)}
          disabled={not session.game.can_take_up(theory)}
          on.click={session.take_up(theory)}
        >
          <Icon name={if is_held { icons.check } else { icons.lightbulb }}/>
          "{phrases.capitalized(phrases.doing(theory.deed))}, {years_for(theory.delay)} years"
        </button>
      }
    </div>
  }
}
