// The rules of the game, and the way out of one that's in progress.
import widgets/dialog
import ../century { thanks_for_a_line }
import ../customs { Stage, least_confidence }
import ../gauges { enough_water }
import ../orders { trial_fee }
import ../session

pub view Help() {
  var is_open = false

  <nav aria-label="The game">
    <button class="small" on.click={@is_open = true}>"How it works"</button>
    <button class="small" on.click={await ask_to_start_over()}>"Start over"</button>
  </nav>
  if @is_open {
    <dialog.Dialog class="help" aria-label="How it works" on.close={@is_open = false}>
      <div class="rules">
        <h2 tabindex="-1" autofocus>"How it works"</h2>
        <Rules/>
        <button class="primary" on.click={@is_open = false}>"Back to the works"</button>
      </div>
    </dialog.Dialog>
  }
}

fn ask_to_start_over() {
  seen = copy session.save
  is_sure = await dialog.confirm(
    "Abandon this century?",
    detail: "Its notes and customs will be lost, and you won’t learn what the valve did.",
    accept: "Abandon it",
    is_destructive: true,
  )
  if is_sure { session.abandon(seen) }
}

view Rules() {
  <p>
    <b>"Keep the town in water. "</b>
    "It grows while the water is above {enough_water}, and shrinks below that. Every turn, the rates "
    "bring in 1 money and the springs 2 water, less 1 for every 5,000 people. If you run short of "
    "money or goodwill, the water pays the rest."
  </p>
  <p>
    <b>"The pipes are slow, and never change. "</b>
    "Seven signs can come from them, and each has one cause. Six follow a deed by five, seven or nine "
    "years, and one keeps its own time. Each keeper may ask the analyst to date the cause of one."
  </p>
  <p>
    <b>"The staff are quick, and usually wrong. "</b>
    "They tie what you did to what happened next. Whenever a custom comes up, they chalk a "
    "confirmation if things went as it says, and a failure if not. If the bell brings eels, then no "
    "bell and no eels is a confirmation. Below {least_confidence}% confidence, they give it up."
  </p>
  <p>
    <b>"Customs harden. "</b>
    "Defying or dropping one costs {Stage.hunch.price} goodwill for a hunch, {Stage.habit.price} for "
    "a habit and {Stage.ritual.price} for a ritual. A test costs {trial_fee} money, and offends nobody."
  </p>
  <p>
    <b>"You leave three lines. "</b>
    "A line that states a custom preserves it, and earns {thanks_for_a_line} goodwill. Otherwise a custom "
    "is forgotten once its witness has retired, unless it’s a ritual. Anything else that you’ve learned "
    "must fit in the same three lines."
  </p>
  <p>
    <b>"The rule has to be the whole line. "</b>
    if session.game.lore.edition.allows_rewording() {
      "Capitals, extra spaces and a final stop or “!” make no difference. A taboo may begin “Never”, "
      "“Do not” or “Don’t”, and the valve’s may say “touch the valve” or “turn the valve”."
    } else {
      "In this century it takes the handbook’s own words and spacing, though capitals and a final "
      "stop or “!” make no difference."
    }
  </p>
}
