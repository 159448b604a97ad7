// The customs that stand, and what the keeper can do about each.
import icons { Icon }
import widgets/dialog
import ../calendar { keeper_at, sign_year }
import ../customs { Custom }
import ../draft
import ../notes
import ../orders { trial_fee }
import ../phrases { rule }
import ../plan
import ../session
import ../stories { staff_name }
import ./symbols { deed_icon }

pub view Handbook() {
  live handbook = session.game.lore.handbook()

  <section class="paper" aria-label="The staff handbook" tabindex="-1">
    <h2 class="caption">"The staff handbook"</h2>
    if @handbook.is_empty() { <p class="aside">"Its pages are blank. Give them time."</p> }
    <ol class="bare">
      for custom in @handbook { <Entry custom={custom}/> }
    </ol>
  </section>
}

view Entry(custom: Custom) {
  live stage = custom.stage()

  <li class="custom {@stage.name}" id="custom-{custom.belief.deed.name}">
    <h3><Icon name={deed_icon(custom.belief.deed)}/>{rule(custom.belief)}</h3>
    <p class="aside reason">
      "{phrases.capitalized(phrases.doing(custom.belief.deed))} "
      "{phrases.supposed_effect(custom.belief)}"
      if keeper_at(custom.born) == session.game.keeper() {
        ", as {staff_name(custom.witness)} saw in {sign_year(custom.born)}."
      } else {
        ", they say."
      }
    </p>
    if @stage == :ritual { <p class="ceremony">{phrases.ceremony(custom.belief)}</p> }
    <p class="standing">
      <b class="stage">"{@stage.name} {custom.confidence()}%"</b>
      <span class="count">"{custom.confirmations} confirmed, {custom.failures} failed"</span>
    </p>
    <div class="bar"><div style.width="{custom.confidence()}%"></div></div>
    <Choices custom={custom}/>
  </li>
}

view Choices(custom: Custom) {
  live wording = rule(custom.belief)
  live is_on_trial = plan.trial == custom.belief.deed
  live edition = session.game.lore.edition
  live is_written = draft.lines.any(line => notes.states(line, custom.belief, @edition))

  <div class="choices" role="group" aria-label={@wording}>
    <button
      class="small test"
      aria-pressed={@is_on_trial}
      disabled={session.game.phase() is not :trouble(_)}
      data-tip="Put it on trial this year for {trial_fee} money, and offend nobody."
      on.click={plan.toggle_trial(custom.belief.deed)}
    >
      "Test"
    </button>
    <button
      class="small preserve"
      aria-pressed={@is_written}
      disabled={draft.blank_count == 0 and not @is_written}
      data-tip="Give it one of your three lines."
      on.click={
        if @is_written { draft.rub_out_rule(custom.belief, @edition) } else { draft.add(@wording) }
      }
    >
      "Preserve"
    </button>
    <button
      class="small drop"
      disabled={not session.game.can_drop(custom)}
      data-tip="Strike it out for {custom.stage().price} goodwill."
      on.click={await ask_to_drop(custom)}
    >
      "Drop (−{custom.stage().price})"
    </button>
  </div>
}

fn ask_to_drop(custom: Custom) {
  is_sure = await dialog.confirm(
    "Strike out “{rule(custom.belief)}”?",
    detail: "It will cost you {custom.stage().price} goodwill.",
    accept: "Strike it out",
    is_destructive: true,
  )
  if is_sure { session.drop(custom) }
}
