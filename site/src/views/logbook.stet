// The present keeper's own record.
import icons { Icon }
import ../calendar { deed_year, sign_year }
import ../century { Century }
import ../journal
import ../phrases
import ./symbols { sign_icon }

pub view Logbook(game: Century) {
  <section class="paper logbook" aria-label="Your logbook">
    <h2 class="caption">"Your logbook"</h2>
    <ol class="bare">
      for entry in journal.logbook(game) {
        <li><b>"{deed_year(entry.turn)} "</b><span>{entry.deeds}</span></li>
        for sign in entry.signs {
          <li class="sign" class.welcome={sign.is_welcome}>
            <b>"{sign_year(entry.turn)} "</b>
            <span>
              <Icon name={sign_icon(sign)}/>{phrases.capitalized(phrases.of_sign(sign).noun)}
            </span>
          </li>
        }
      }
    </ol>
    if journal.finding(game) is some(finding) {
      <p class="finding">{finding}</p>
    } else {
      <p class="aside">"Once in your term, the analyst will date the cause of a fresh sign."</p>
    }
    <p class="aside">"This book leaves when you do."</p>
  </section>
}
