// The three lines that the keeper is writing, and the desk at which they're finally left.
import icons { Icon }
import ../calendar { deed_year, keeper_count }
import ../century { thanks_for_a_line }
import ../draft
import ../journal
import ../lore { would_last }
import ../notes { longest_line }
import ../phrases { listed, rule, sentence }
import ../saving
import ../session
import ../stories
import ../theories { Theory }

live is_last_keeper = session.game.keeper() + 1 == keeper_count

live successor = if @is_last_keeper {
  "whoever comes next"
} else {
  stories.keeper_name(session.game.keeper() + 1)
}

pub view Jottings() {
  <section class="paper jottings" aria-label="Your note">
    <h2 class="caption">"Your three lines for {@successor}, so far"</h2>
    <Lines/>
  </section>
}

pub view Handover() {
  // If the decision that was just made here ended the term, that's shown at once, by as short a
  // scroll as will do. Any later, and the page would move under the pointer.
  task come_into_view {
    if session.meet.running { Window.scroll_into_view("term-is-over") }
  }

  <section class="paper handover" aria-label="The handover">
    <hgroup id="term-is-over">
      <h2>"{deed_year(session.game.turn())}: Your ten years are up"</h2>
      <p>"Leave three lines for {@successor}. Write your own, or pick from those below."</p>
    </hgroup>
    <Lines/>
    <div class="leaving">
      <Consequences/>
      <button class="primary" disabled={draft.note is none} on.click={session.hand_over()}>
        "Leave the note"
      </button>
    </div>
    <Suggestions title="Your theories" lines={session.game.stakes.held.map(sentence)}/>
    <Suggestions
      title="The staff’s customs"
      lines={session.game.lore.handbook().map(custom => rule(custom.belief))}
    />
    <Suggestions title="Your logbook" lines={journal.worth_passing_on(session.game)}/>
    <Suggestions title="The note you found" lines={session.game.inherited_note().lines}/>
  </section>
}

view Lines() {
  <ol class="bare lines">
    for position, line in draft.lines key position {
      excess = notes.excess(line)
      <li>
        // A `maxlength` would cut a paste short, and count an emoji as two.
        <input
          aria-label="Line {position + 1}"
          placeholder="Line {position + 1}"
          aria-invalid={excess > 0}
          aria-describedby={if excess > 0 { some("excess-{position}") } else { none }}
          autocomplete="off"
          value={line}
          on.input={saving.write_line(position, value)}
        />
        if excess > 0 {
          <small class="excess" id="excess-{position}">"{excess.with_commas()} over"</small>
        }
        <button
          class="ghost icon small"
          aria-label="Rub out line {position + 1}"
          disabled={line.is_empty()}
          on.click={saving.write_line(position, "")}
        >
          <Icon name={icons.eraser}/>
        </button>
      </li>
    }
  </ol>
}

view Consequences() {
  live written = session.game.preserved_by(draft.lines)
  live lost = session.game.lore.handbook()
    .filter(custom => not would_last(custom, @written, session.game.keeper() + 1))
    .map(custom => "“{rule(custom.belief)}”")
  live handed_down = notes.handed_down(draft.lines, session.game.lore.edition)
  live left_out = session.game.stakes.held.filter(theory => not @handed_down.has(theory))

  <div class="aside consequences">
    if draft.blank_count > 0 {
      <p>"{draft.blank_count.with_noun("line", "lines")} still to write."</p>
    }
    for position, line in draft.lines key position {
      if notes.excess(line) > 0 {
        <p class="too-long">
          "Line {position + 1} is too long. Shorten it to {longest_line} characters."
        </p>
      }
    }
    if not @written.is_empty() {
      <p>
        "Preserves {@written.size.with_noun("custom", "customs")}, "
        "for +{thanks_for_a_line * @written.size} goodwill."
      </p>
    }
    if not @lost.is_empty() { <p>"Forgotten unless you write it down: {listed(@lost)}"</p> }
    <Theories fate="will be handed down" theories={@handed_down}/>
    <Theories fate="will be lost" theories={@left_out}/>
  </div>
}

view Theories(fate: Str, theories: [Theory]) {
  live quoted = theories.map(theory => "“{sentence(theory)}”")

  if not theories.is_empty() {
    <p class="theory-fate">
      <b>"{theories.size.with_noun("theory", "theories")} {fate}: "</b>
      {listed(@quoted)}
    </p>
  }
}

view Suggestions(title: Str, lines: [Text]) {
  if not lines.is_empty() {
    <div class="suggestions" role="group" aria-label={title}>
      <h3 class="caption">{title}</h3>
      for position, line in lines key position {
        is_chosen = draft.lines.has(line)
        <button
          class="plain"
          aria-pressed={is_chosen}
          disabled={draft.blank_count == 0 and not is_chosen}
          on.click={draft.toggle(line)}
        >
          {line}
        </button>
      }
    </div>
  }
}
