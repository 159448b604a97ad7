// The year's trouble, and the three ways to meet it.
import icons { Icon }
import ../calendar { deed_year, first_turn_of, sign_year }
import ../customs { Belief, Custom }
import ../events { Deed, Trouble, Turn }
import ../orders
import ../phrases
import ../plan
import ../session
import ../stories
import ../theories { Forecast }
import ./symbols { Changes, deed_icon }

fn planned(trouble: Trouble, response: Deed) -> Turn {
  plan.orders_with(response).carried_out(trouble, session.game.lore.handbook())
}

fn defied_by(trouble: Trouble, response: Deed) -> List<Custom> {
  orders.offended_by(planned(trouble, response), session.game.lore.handbook())
}

fn forecast_by(trouble: Trouble, response: Deed) -> List<Forecast> {
  session.game.stakes.would_forecast(planned(trouble, response).deeds, session.game.turn())
}

fn in_common<T: Equal + Copy>(lists: [List<T>]) -> List<T> {
  lists[0].filter(item => lists.all(list => list.has(item)))
}

pub view TroubleCard(trouble: Trouble) {
  live keeper = session.game.keeper()
  live term = session.game.lore.turns[first_turn_of(@keeper)..].map(turn => turn.trouble)
  live always_defied = in_common(trouble.responses().map(deed => defied_by(trouble, deed)))
  live always_forecast = in_common(trouble.responses().map(deed => forecast_by(trouble, deed)))

  <section class="paper trouble" aria-label="This year’s trouble">
    <header>
      <h2>"{deed_year(session.game.turn())}: {stories.headline(trouble)}"</h2>
      <label class="valve-switch" class.on={plan.turns_valve}>
        <input
          type="checkbox"
          role="switch"
          checked={plan.turns_valve}
          on.change={plan.toggle_valve(session.game)}
        />
        "Turn the valve as well"
      </label>
    </header>
    <p class="telling">{stories.telling(trouble, @keeper, @term.has(trouble))}</p>
    if plan.on_trial(session.game) is some(custom) { <Trial belief={custom.belief}/> }
    if not @always_defied.is_empty() or not @always_forecast.is_empty() {
      <p class="shared">
        <small>"Whichever you choose:"</small>
        <Defiances customs={@always_defied}/>
        <Forecasts made={@always_forecast}/>
      </p>
    }
    <div class="responses" class.settling={session.meet.running}>
      // The position is the key, so that the focus stays put from one year to the next.
      for position, deed in trouble.responses() key position {
        <Response
          trouble={trouble}
          deed={deed}
          always_defied={@always_defied}
          always_forecast={@always_forecast}
        />
      }
    </div>
  </section>
}

view Trial(belief: Belief) {
  <p class="trial">
    <b>"On trial: “{phrases.rule(belief)}” "</b>
    if belief.link == :brings {
      "You will {phrases.order(belief.deed)} on purpose, whatever else you choose, "
    } else {
      "You may do without it this year, "
    }
    "and the staff will watch for {phrases.noun(belief.sign)}."
  </p>
}

// The figures are for the whole order, including the valve and any trial. The words leave out
// what has been said of all three responses.
view Response(trouble: Trouble, deed: Deed, always_defied: [Custom], always_forecast: [Forecast]) {
  live cost = plan.orders_with(deed).cost(trouble, session.game.lore.handbook())
  live shortfall = session.game.gauges.shortfall(@cost.plus(session.game.gauges.upkeep()))

  <button class="plain response" id="response-{deed.name}" on.click={session.meet(deed)}>
    <strong>
      <Icon name={deed_icon(deed)}/>
      {phrases.capitalized(phrases.order(deed))}
    </strong>
    <Changes effect={@cost}/>
    <Defiances customs={defied_by(trouble, deed).filter(custom => not always_defied.has(custom))}/>
    <Forecasts made={forecast_by(trouble, deed).filter(made => not always_forecast.has(made))}/>
    if @shortfall > 0 {
      <small class="short">"You’re {@shortfall} short. The water pays."</small>
    }
  </button>
}

view Defiances(customs: [Custom]) {
  for custom in customs {
    <small class="defies">
      "Defies “{phrases.rule(custom.belief)}” (costs {custom.stage().price})"
    </small>
  }
}

view Forecasts(made: [Forecast]) {
  live signs = made.map(forecast => {
    "{phrases.noun(forecast.theory.sign)} in {sign_year(forecast.due())}"
  })

  if not made.is_empty() {
    <small class="forecasts">"Forecasts {phrases.listed(@signs)}"</small>
  }
}
