// The year's trouble, and the three ways to meet it.
import icons { Icon }
import ../calendar { deed_year, first_turn_of }
import ../customs { Belief }
import ../events { Deed, Trouble }
import ../orders
import ../phrases
import ../session
import ../stories
import ./symbols { Changes, deed_icon }

pub view TroubleCard(trouble: Trouble) {
  live keeper = session.game.keeper()
  live term = session.game.lore.turns[first_turn_of(@keeper)..].map(turn => turn.trouble)

  <section class="paper trouble" aria-label="This year’s trouble">
    <header>
      <h2>"{deed_year(session.game.turn())}: {stories.headline(trouble)}"</h2>
      <label class="valve-switch" class.on={session.turns_valve}>
        <input
          type="checkbox"
          role="switch"
          checked={session.turns_valve}
          on.change={session.toggle_valve()}
        />
        "Turn the valve as well"
      </label>
    </header>
    <p class="telling">{stories.telling(trouble, @keeper, @term.has(trouble))}</p>
    if session.on_trial is some(custom) { <Trial belief={custom.belief}/> }
    <div class="responses" class.settling={session.meet.running}>
      // The position is the key, so that the focus stays put from one year to the next.
      for position, deed in trouble.responses() key position {
        <Response trouble={trouble} deed={deed}/>
      }
    </div>
  </section>
}

view Trial(belief: Belief) {
  <p class="trial">
    <b>"On trial: “{phrases.rule(belief)}” "</b>
    if belief.link == :brings {
      "You will {phrases.of_deed(belief.deed).order} on purpose, whatever else you choose, "
    } else {
      "You may do without it this year, "
    }
    "and the staff will watch for {phrases.of_sign(belief.sign).noun}."
  </p>
}

// The figures are for the whole order, including the valve and any trial.
view Response(trouble: Trouble, deed: Deed) {
  live given = session.orders_with(deed)
  live handbook = session.game.lore.handbook()
  live cost = @given.cost(trouble, @handbook)
  live offended = orders.offended_by(@given.carried_out(trouble, @handbook), @handbook)
  live shortfall = session.game.gauges.shortfall(@cost.plus(session.game.gauges.upkeep()))

  <button class="plain response" id="response-{deed.name}" on.click={session.meet(deed)}>
    <strong>
      <Icon name={deed_icon(deed)}/>
      {phrases.capitalized(phrases.of_deed(deed).order)}
    </strong>
    <Changes effect={@cost}/>
    for custom in @offended {
      <small class="defies">
        "Defies “{phrases.rule(custom.belief)}” (costs {custom.stage().price})"
      </small>
    }
    if @shortfall > 0 {
      <small class="short">"You’re {@shortfall} short. The water pays."</small>
    }
  </button>
}
