// Where one custom came from, what became of it, and what was really going on.
import ../century { Dig }
import ../customs { Custom }
import ../epilogue
import ../reckoning

pub view CustomStory(dig: Dig, custom: Custom) {
  live verdict = reckoning.verdict(custom.belief, dig.plumbing)

  <section class="paper story" aria-label="The chosen custom" aria-live="polite">
    <h2>{epilogue.title(custom)}</h2>
    <p>{epilogue.origin(custom)}</p>
    if epilogue.descent(dig, custom) is some(descent) { <p>{descent}</p> }
    <p>{epilogue.career(dig, custom)}</p>
    <p class="truth">{epilogue.explanation(dig, custom)}</p>
    <p class="truth">{epilogue.deed_truth(dig.plumbing, custom.belief.deed)}</p>
    <p class="verdict {@verdict.name}">{@verdict.label}</p>
  </section>
}
