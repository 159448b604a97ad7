// Every custom in a row of its own, under the one that it descends from.
import browser
import extra/tree_view
import extra/viewers/trees
import ../calendar { sign_year }
import ../customs { Custom }
import ../epilogue

pub view FamilyTree(customs: [Custom], selected: Size?, on.select: Size) {
  live selected_row: Text? = selected.map(id => "{id}")
  live outline = trees.from_records(customs, branch, custom => custom.parent.map(id => "{id}"))
  live tree = tree_view.tree(
    @outline,
    selected: @selected_row,
    selects_branches: true,
    on.select: on.select(custom_id(value)),
  )
  live current_row = @tree.row_id(@tree.shown.current)

  task follow_the_choice {
    restart on @current_row

    await next_draw()
    scroll_within("family", @current_row)
  }

  <section class="paper family-tree" aria-label="The family tree">
    <h2 class="caption">"The handbook’s family tree"</h2>
    <p class="aside">"Choose a custom here, or by its number on the drawing."</p>
    // `tree_view.Rows` would scroll the whole page to a row that was chosen on the drawing.
    <div
      class="family"
      id="family"
      role="tree"
      tabindex="0"
      aria-label="Customs"
      aria-activedescendant={@current_row}
      on.keydown={
        if @tree.press(event) {
          event.prevent_default()
          Window.scroll_into_view(@current_row)
        }
      }
    >
      for position in @tree.shown.rows {
        row = @tree.row(position)
        <FamilyRow tree={@tree} row={row} customs={customs}/>
      }
    </div>
  </section>
}

// Scrolls a box just far enough to show one of its rows, and leaves the page where it is.
fn scroll_within(box_id: Str, row_id: Str) {
  box = document.get_element_by_id(box_id) else return
  row = document.get_element_by_id(row_id) else return
  (outer, inner) = (box.get_bounding_client_rect(), row.get_bounding_client_rect())
  box.scroll_top += min(0.0, inner.top - outer.top) + max(0.0, inner.bottom - outer.bottom)
}

// Any further, and a row would have no room for its words. A deeper one names its parent instead.
const deepest_indent = 3

view FamilyRow(tree: tree_view.tree, row: tree_view.Row, customs: [Custom]) {
  <tree_view.TreeRow tree={tree} row={row} style.--indent={min(row.depth, deepest_indent)}>
    <tree_view.Label row={row}/>
    if row.depth > deepest_indent and customs[custom_id(row.id)].parent is some(parent) {
      " "
      <small class="parent">"from no. {customs[parent].number()}"</small>
    }
  </tree_view.TreeRow>
}

fn custom_id(row_id: Str) -> Size { Size(row_id.to_int() else panic("a row's id is a custom's")) }

fn branch(custom: Custom) -> trees.Item {
  trees.Item {
    id: "{custom.id}",
    label: epilogue.title(custom),
    detail: "{sign_year(custom.born)}",
    starts_open: true,
  }
}
