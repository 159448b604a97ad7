// The present keeper's theories, with their open forecasts, and the parts to make another from.
import icons { Icon }
import ../calendar { sign_year, years_for }
import ../events { Deed, Sign }
import ../journal
import ../phrases { capitalized, listed, sentence }
import ../plumbing { Delay }
import ../session
import ../theories { Theory, most_theories, stake }

pub view Notebook() {
  live held = session.game.stakes.held

  <section class="paper notebook" aria-label="Your theories" tabindex="-1">
    <h2 class="caption">"Your theories, {@held.size} of {most_theories}"</h2>
    if @held.is_empty() {
      <p class="aside">
        "Take one from your logbook, or make your own. Doing its deed forecasts its sign, and stakes "
        "{stake} goodwill."
      </p>
    }
    <ol class="bare">
      for theory in @held key sentence(theory) { <Held theory={theory}/> }
    </ol>
    // Not even a half-made theory is left for the next keeper.
    <Parts key={(session.works, session.game.keeper())}/>
  </section>
}

view Held(theory: Theory) {
  live years = journal.open_forecasts(session.game)
    .filter(forecast => forecast.theory == theory)
    .map(forecast => "{sign_year(forecast.due())}")

  <li>
    <p class="theory">{sentence(theory)}</p>
    if not @years.is_empty() {
      <p class="awaited"><Icon name={icons.hourglass}/>"Forecast for {listed(@years)}"</p>
    }
    <button
      class="ghost icon small"
      aria-label="Withdraw “{sentence(theory)}”"
      data-tip="Withdraw it, and lose any open forecasts."
      on.click={session.withdraw(theory)}
    >
      <Icon name={icons.x}/>
    </button>
  </li>
}

view Parts() {
  var deed = Deed.valve
  var sign = Sign.knocking
  var delay: Delay = 2
  live theory = Theory { deed: @deed, sign: @sign, delay: @delay }

  <details>
    <summary>"Put one together"</summary>
    <form on.submit={session.take_up(@theory)}>
      <select class="deed" aria-label="Deed" value={edit @deed}>
        for choice in Deed.all {
          <option value={choice.name}>{capitalized(phrases.doing(choice))}</option>
        }
      </select>
      "brings"
      <select aria-label="Sign" value={edit @sign}>
        for choice in Sign.all {
          <option value={choice.name}>{phrases.noun(choice)}</option>
        }
      </select>
      "after"
      <select aria-label="Delay" value={edit @delay}>
        for choice in theories.delays {
          <option value="{choice}">"{years_for(choice)} years"</option>
        }
      </select>
      <button class="small" disabled={not session.game.can_take_up(@theory)}>"Take it up"</button>
      if session.game.stakes.held.has(@theory) {
        <p class="aside refusal">"You hold this one."</p>
      } else if not session.game.can_take_up(@theory) {
        <p class="aside refusal">"You can hold only {most_theories}. Withdraw one first."</p>
      }
    </form>
  </details>
}
