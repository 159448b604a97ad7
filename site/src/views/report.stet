// What the pipes did after the keeper's latest order, and what the staff made of it.
import icons { Icon }
import ../calendar { sign_year }
import ../events { Sign }
import ../gauges { Effect, enough_water }
import ../journal
import ../phrases
import ../session
import ../stories
import ../theories { Forecast }
import ./symbols { Changes, sign_icon }

pub view Report() {
  live latest = journal.logbook(session.game).last()

  <section class="paper report" aria-label="What happened next" aria-live="polite">
    if @latest is some(entry) {
      <div class="news" key={entry.turn}>
        <h2 class="caption">"{sign_year(entry.turn)}: what happened next"</h2>
        for sign in entry.signs { <Happening sign={sign}/> }
        if entry.signs.is_empty() { <p class="happening">{stories.silence(entry.turn)}</p> }
        for position, forecast in session.game.stakes.settled_in(entry.turn) key position {
          <Settlement forecast={forecast}/>
        }
        for remark in journal.gossip(session.game) { <p class="gossip">{remark}</p> }
      </div>
    } else {
      <div class="news">
        <h2 class="caption">"A clean page"</h2>
        <p>
          "You have five decisions to make. Keep the water above {enough_water}, and the town will grow. "
          "Whatever the pipes do next, the staff will put down to you, but a deed really takes five to "
          "nine years to tell."
        </p>
      </div>
    }
  </section>
}

view Happening(sign: Sign) {
  <div class="happening" class.welcome={sign.is_welcome} class.unwelcome={not sign.is_welcome}>
    <Icon name={sign_icon(sign)}/>
    <strong>{phrases.news(sign)}</strong>
    <Changes effect={sign.effect()}/>
    if session.game.can_analyze(sign) {
      <button
        class="small end"
        aria-label="Ask the analyst about {phrases.noun(sign)}"
        on.click={session.analyze(sign)}
      >
        <Icon name={icons.microscope}/>
        "Ask the analyst"
      </button>
    }
  </div>
  if session.game.samples.last() is some(sample) {
    if sample.sign == sign and sample.turn == session.game.turn() - 1 {
      <p class="finding">{journal.finding(session.game) else ""}</p>
    }
  }
}

view Settlement(forecast: Forecast) {
  <p class="settlement">
    <b>
      if forecast.outcome == :came_true {
        "Forecast came true: "
      } else {
        "Forecast failed, theory given up: "
      }
    </b>
    "“{phrases.sentence(forecast.theory)}” "
    <Changes effect={Effect { goodwill: forecast.outcome.goodwill }}/>
  </p>
}
