// The handbook's ancestry laid over the true plumbing, and the story of one custom beside it.
import extra/tree_view
import extra/viewers/trees
import extra/zoomable { Zoomable }
import ../calendar { sign_year }
import ../century { Dig }
import ../customs { Custom }
import ../epilogue
import ../phrases { rule }
import ../picture/blueprint { Blueprint }
import ../picture/sheet
import ../picture/tracing { Tracing }
import ../reckoning

pub view Ancestry(dig: Dig) {
  var selected = reckoning.most_notable(dig.lore.customs)
  var ink = 100

  <div class="ancestry">
    <section class="paper drawing" aria-label="The drawing">
      <Zoomable label="The handbook’s ancestry over the true plumbing">
        <svg
          viewBox="0 0 {sheet.width} {sheet.height}"
          role="img"
          aria-label="Pipes and customs, by year"
        >
          <Blueprint dig={dig}/>
          <g class="overlay" opacity={F64(@ink) / 100.0}>
            <g class="laid">
              <Tracing dig={dig} selected={@selected} on.select={@selected = value}/>
            </g>
          </g>
        </svg>
      </Zoomable>
      <div class="key">
        <label>"Tracing paper" <input type="range" min="0" max="100" value={edit @ink}/></label>
        <Legend has_seals={dig.lore.edition.has_theories()}/>
      </div>
    </section>
    <div class="stories">
      if @selected is some(id) { <Story dig={dig} custom={dig.lore.customs[id]}/> }
      <FamilyTree customs={dig.lore.customs} selected={@selected} on.select={@selected = value}/>
    </div>
  </div>
}

view Legend(has_seals: Bool) {
  <ul class="bare legend">
    <li class="life">"A custom’s life"</li>
    <li class="descent">"Its descent"</li>
    <li class="written">"In a note"</li>
    <li class="believed">"What they believed"</li>
    <li class="really">"The real cause"</li>
    <li class="done">"A deed done"</li>
    if has_seals { <li class="sealed">"A pipe proved"</li> }
  </ul>
}

view Story(dig: Dig, custom: Custom) {
  live verdict = reckoning.verdict(custom.belief, dig.plumbing)

  <section class="paper story" aria-label="The chosen custom" aria-live="polite">
    <h2>"{custom.id + 1}. {rule(custom.belief)}"</h2>
    <p>{epilogue.origin(custom)}</p>
    if epilogue.descent(dig, custom) is some(descent) { <p>{descent}</p> }
    <p>{epilogue.career(dig, custom)}</p>
    <p class="truth">{epilogue.explanation(dig, custom)}</p>
    <p class="truth">{epilogue.deed_truth(dig.plumbing, custom.belief.deed)}</p>
    <p class="verdict {@verdict.name}">{@verdict.label}</p>
  </section>
}

view FamilyTree(customs: [Custom], selected: Size?, on.select: Size) {
  live selected_row: Text? = selected.map(id => "{id}")
  live outline = trees.from_records(customs, branch, custom => custom.parent.map(id => "{id}"))
  live tree = tree_view.tree(
    @outline,
    selected: @selected_row,
    selects_branches: true,
    on.select: on.select(Size(value.to_int() else panic("a row's id is a custom's"))),
  )

  <section class="paper" aria-label="The family tree">
    <h2 class="caption">"The handbook’s family tree"</h2>
    <p class="aside">"Choose a custom here, or by its number on the drawing."</p>
    <tree_view.Rows tree={@tree} label="Customs" class="family"/>
  </section>
}

fn branch(custom: Custom) -> trees.Item {
  trees.Item {
    id: "{custom.id}",
    label: "{custom.id + 1}. {rule(custom.belief)}",
    detail: "{sign_year(custom.born)}",
    starts_open: true,
  }
}
