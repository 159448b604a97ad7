// The handbook's ancestry laid over the true plumbing, and the story of one custom beside it.
import browser
import viewport
import extra/tree_view
import extra/viewers/trees
import extra/zoomable { Zoom, Zoomable }
import ../calendar { sign_year }
import ../century { Dig }
import ../customs { Custom }
import ../epilogue
import ../phrases { rule }
import ../picture/blueprint { Blueprint }
import ../picture/sheet
import ../picture/tracing { Tracing }
import ../reckoning

// The widest window that ancestry.css treats as a phone's.
const phone_width = 768

// On a phone, the drawing opens at full size, on the corner where the valve's row begins. Its frame
// there is the window's width less the margins, and the height that ancestry.css gives it.
fn opening_zoom(window_width: Int, window_height: Int) -> Zoom {
  if window_width > phone_width { return Zoom() }

  // These are the shares of the drawing that fit in the frame.
  across = F64(window_width - 48) / F64(sheet.width)
  down = min(1.0, 0.7 * F64(window_height) / F64(sheet.height))
  scale = 1.0 / min(across, down)

  // The drawing is centered in a box of the frame's width, which in a low frame is wider than it.
  Zoom(scale: scale, x: 0.5 - (1.0 - across) / (2.0 * across * scale), y: down / 2.0)
}

pub view Ancestry(dig: Dig) {
  var selected = reckoning.most_notable(dig.lore.customs)
  var ink = 100
  var zoom = opening_zoom(viewport.width, viewport.height)

  // A phone may be turned on its side. Its height alone changes as it's scrolled, so that's
  // ignored.
  task fit_the_window {
    restart on min(viewport.width, phone_width + 1)

    @zoom = opening_zoom(viewport.width, viewport.height)
  }

  <div class="ancestry">
    <section class="paper drawing" aria-label="The drawing">
      if viewport.width <= phone_width {
        <p class="aside">"Drag the drawing to follow the pipes."</p>
      }
      <div class="frame">
        <Zoomable
          label="The handbook’s ancestry over the true plumbing"
          zoom={edit @zoom}
          fills={viewport.width <= phone_width}
        >
          <svg
            viewBox="0 0 {sheet.width} {sheet.height}"
            role="img"
            aria-label="Pipes and customs, by year"
          >
            <Blueprint dig={dig}/>
            <g class="overlay" opacity={F64(@ink) / 100.0}>
              <g class="laid">
                <Tracing dig={dig} selected={@selected} on.select={@selected = value}/>
              </g>
            </g>
          </svg>
        </Zoomable>
      </div>
      <div class="key">
        <label>"Tracing paper" <input type="range" min="0" max="100" value={edit @ink}/></label>
        <Legend has_seals={dig.lore.edition.has_theories()}/>
      </div>
    </section>
    <div class="stories">
      if @selected is some(id) { <Story dig={dig} custom={dig.lore.customs[id]}/> }
      <FamilyTree customs={dig.lore.customs} selected={@selected} on.select={@selected = value}/>
    </div>
  </div>
}

view Legend(has_seals: Bool) {
  <ul class="bare legend">
    <li class="life">"A custom’s life"</li>
    <li class="descent">"Its descent"</li>
    <li class="written">"In a note"</li>
    <li class="believed">"What they believed"</li>
    <li class="really">"The real cause"</li>
    <li class="done">"A deed done"</li>
    if has_seals { <li class="sealed">"A pipe proved"</li> }
  </ul>
}

view Story(dig: Dig, custom: Custom) {
  live verdict = reckoning.verdict(custom.belief, dig.plumbing)

  <section class="paper story" aria-label="The chosen custom" aria-live="polite">
    <h2>"{custom.number()}. {rule(custom.belief)}"</h2>
    <p>{epilogue.origin(custom)}</p>
    if epilogue.descent(dig, custom) is some(descent) { <p>{descent}</p> }
    <p>{epilogue.career(dig, custom)}</p>
    <p class="truth">{epilogue.explanation(dig, custom)}</p>
    <p class="truth">{epilogue.deed_truth(dig.plumbing, custom.belief.deed)}</p>
    <p class="verdict {@verdict.name}">{@verdict.label}</p>
  </section>
}

view FamilyTree(customs: [Custom], selected: Size?, on.select: Size) {
  live selected_row: Text? = selected.map(id => "{id}")
  live outline = trees.from_records(customs, branch, custom => custom.parent.map(id => "{id}"))
  live tree = tree_view.tree(
    @outline,
    selected: @selected_row,
    selects_branches: true,
    on.select: on.select(custom_id(value)),
  )
  live current_row = @tree.row_id(@tree.shown.current)

  task follow_the_choice {
    restart on @current_row

    await next_draw()
    scroll_within("family", @current_row)
  }

  <section class="paper" aria-label="The family tree">
    <h2 class="caption">"The handbook’s family tree"</h2>
    <p class="aside">"Choose a custom here, or by its number on the drawing."</p>
    // `tree_view.Rows` would scroll the whole page to a row that was chosen on the drawing.
    <div
      class="family"
      id="family"
      role="tree"
      tabindex="0"
      aria-label="Customs"
      aria-activedescendant={@current_row}
      on.keydown={
        if @tree.press(event) {
          event.prevent_default()
          Window.scroll_into_view(@current_row)
        }
      }
    >
      for position in @tree.shown.rows {
        row = @tree.row(position)
        <FamilyRow tree={@tree} row={row} customs={customs}/>
      }
    </div>
  </section>
}

// Scrolls a box just far enough to show one of its rows, and leaves the page where it is.
fn scroll_within(box_id: Str, row_id: Str) {
  box = document.get_element_by_id(box_id) else return
  row = document.get_element_by_id(row_id) else return
  (outer, inner) = (box.get_bounding_client_rect(), row.get_bounding_client_rect())
  box.scroll_top += min(0.0, inner.top - outer.top) + max(0.0, inner.bottom - outer.bottom)
}

// Any further, and a row would have no room for its words. A deeper one names its parent instead.
const deepest_indent = 3

view FamilyRow(tree: tree_view.tree, row: tree_view.Row, customs: [Custom]) {
  <tree_view.TreeRow tree={tree} row={row} style.--indent={min(row.depth, deepest_indent)}>
    <tree_view.Label row={row}/>
    if row.depth > deepest_indent and customs[custom_id(row.id)].parent is some(parent) {
      " "
      <small class="parent">"from no. {customs[parent].number()}"</small>
    }
  </tree_view.TreeRow>
}

fn custom_id(row_id: Str) -> Size { Size(row_id.to_int() else panic("a row's id is a custom's")) }

fn branch(custom: Custom) -> trees.Item {
  trees.Item {
    id: "{custom.id}",
    label: "{custom.number()}. {rule(custom.belief)}",
    detail: "{sign_year(custom.born)}",
    starts_open: true,
  }
}
