// The first screen.
import ../century { Century }
import ../picture/scene { Scene }
import ../saving
import ../works_numbers { WorksNumber, most_works }

pub view Title() {
  var is_turning = false
  var works: WorksNumber? = 1 + Random.below(most_works)

  fn grip() { @is_turning = not @is_turning }

  <main class="title">
    <hgroup>
      <p class="dates">"Borough Waterworks · 1900–2000"</p>
      <h1>"Do Not Touch the " <em>"Valve"</em></h1>
    </hgroup>
    if saving.is_unreadable {
      <p class="unreadable" role="alert">
        "A saved century couldn’t be read. Beginning a new one will replace it."
      </p>
    }
    <div
      role="switch"
      tabindex="0"
      aria-label="Turn the valve"
      aria-checked={@is_turning}
      on.keydown.space.prevent={grip()}
      on.keydown.enter={grip()}
    >
      <Scene game={Century(2)} is_turning={@is_turning} on.grip={grip()}/>
    </div>
    <div class="pitch">
      <p>
        "You are ten keepers, one after another, and each may leave the next only three lines. "
        "The pipes take years to answer. The staff blame whatever you did last. "
        <strong>
          if @is_turning {
            "And you’ve touched it already."
          } else {
            "Nobody knows what the valve does."
          }
        </strong>
      </p>
      <form on.submit={saving.begin(@works else return)}>
        <button class="primary" disabled={@works is none}>"Begin the century"</button>
        <label>"Works no." <input inputmode="numeric" value={edit @works}/></label>
        <small>
          if @works is none {
            "Choose a number from 1 to {most_works}."
          } else {
            "Each number hides its own plumbing."
          }
        </small>
      </form>
    </div>
  </main>
}
