// The rules of the game, and the way out of one that's in progress.
import widgets/dialog
import ../century { thanks_for_a_line }
import ../customs { Stage, least_confidence }
import ../gauges { enough_water }
import ../orders { trial_fee }
import ../session
import ../theories { most_theories, stake }
import ./erasing { ask_to_erase }

pub view Help() {
  var is_open = false

  <nav aria-label="The game">
    <button class="small on-enamel" on.click={@is_open = true}>"How it works"</button>
    <button class="small on-enamel" on.click={await ask_to_start_over()}>"Start over"</button>
  </nav>
  if @is_open {
    <dialog.Dialog class="help" aria-label="How it works" on.close={@is_open = false}>
      <div class="rules">
        <h2 tabindex="-1" autofocus>"How it works"</h2>
        <Rules/>
        if session.game.lore.edition.has_theories() { <TheoryRules/> }
        <button class="primary" on.click={@is_open = false}>"Back to the works"</button>
      </div>
    </dialog.Dialog>
  }
}

fn ask_to_start_over() {
  await ask_to_erase(
    "Abandon this century?",
    loss: "Its notes and customs will be lost, and you won’t learn what the valve did.",
    accept: "Abandon it",
  )
}

view Rules() {
  <p>
    <b>"Keep the town in water. "</b>
    "It grows while the water is above {enough_water}, and shrinks below that. Every turn, the rates "
    "bring in 1 money and the springs 2 water, less 1 for every 5,000 people. If you run short of "
    "money or goodwill, the water pays the rest."
  </p>
  <p>
    <b>"The pipes are slow, and never change. "</b>
    "Seven signs can come from them, and each has one cause. Six follow a deed by five, seven or nine "
    "years, and one keeps its own time. Each keeper may ask the analyst to date the cause of one."
  </p>
  <p>
    <b>"The staff are quick, and usually wrong. "</b>
    "They tie what you did to what happened next. Whenever a custom comes up, they chalk a "
    "confirmation if things went as it says, and a failure if not. If the bell brings eels, then no "
    "bell and no eels is a confirmation. Below {least_confidence}% confidence, they give it up."
  </p>
  <p>
    <b>"Customs harden. "</b>
    "Defying or dropping one costs {Stage.hunch.price} goodwill for a hunch, {Stage.habit.price} for "
    "a habit and {Stage.ritual.price} for a ritual. A test costs {trial_fee} money, and offends nobody."
  </p>
  <p>
    <b>"You leave three lines. "</b>
    "A line that states a custom preserves it, and earns {thanks_for_a_line} goodwill. Otherwise a custom "
    "is forgotten once its witness has retired, unless it’s a ritual. Anything else that you’ve learned "
    "must fit in the same three lines."
  </p>
  <p>
    <b>"The rule has to be the whole line. "</b>
    if session.game.lore.edition.allows_rewording() {
      "Capitals, extra spaces and a final stop or “!” make no difference. A taboo may begin “Never”, "
      "“Do not” or “Don’t”, and the valve’s may say “touch the valve” or “turn the valve”."
    } else {
      "In this century it takes the handbook’s own words and spacing, though capitals and a final "
      "stop or “!” make no difference."
    }
  </p>
}

view TheoryRules() {
  <p>
    <b>"You can have theories of your own. "</b>
    "One names a deed, a sign and a delay: “Turning the valve brings brown water after 5 years.” Hold "
    "up to {most_theories}, and take them up or withdraw them for nothing until you leave your note. "
    "Put one together from its parts, or pick one that a sign in your logbook offers. The analyst’s "
    "finding narrows those down. The staff take no notice."
  </p>
  <p>
    <b>"A theory makes forecasts. "</b>
    "Do its deed while you hold it, even for a trial, and you’ve forecast its sign, unless that’s "
    "after 1999. If the sign shows in that year, whatever caused it, you earn {stake} goodwill. If "
    "not, it costs {stake}, and the theory is given up. One that’s withdrawn or given up loses its "
    "open forecasts for good."
  </p>
  <p>
    <b>"Only the note hands a theory down. "</b>
    "Your successor holds just those that it states, whether or not you held them. The sentence has "
    "to be the whole line, as a rule does, and earns no goodwill. Its open forecasts go on, unseen "
    "until they’re settled, and the rest lapse at no cost."
  </p>
  <p>
    <b>"The diggers judge. "</b>
    "In 2000, each theory that made a forecast is found right, right but for the delay, or wrong. A "
    "pipe is proved if its right theory had a forecast come true."
  </p>
}
