// A note that has been left, and the arrival of the keeper who finds it.
import widgets/dialog
import ../calendar { crew_size, deed_year, first_turn_of }
import ../notes { Note }
import ../stories { keeper_name, predecessor_name, staff_name }

// `keeper` is the one who received the note.
pub view Letter(note: Note, keeper: Int) {
  <figure class="letter">
    <ol class="bare">
      for position, line in note.lines key position { <li><span>{line}</span></li> }
    </ol>
    <figcaption>"{predecessor_name(keeper)}, {deed_year(first_turn_of(keeper))}"</figcaption>
  </figure>
}

pub view Arrival(note: Note, keeper: Int, on.close) {
  <dialog.AlertDialog class="arrival" aria-label="A new keeper" on.close={on.close()}>
    <div class="welcome">
      <p class="caption">"{deed_year(first_turn_of(keeper))}"</p>
      <h2>"You are {keeper_name(keeper)}"</h2>
      <p>
        if keeper == 0 {
          "The works are new, and the man who built them has gone abroad. "
        } else {
          "{staff_name(keeper - 1)} has retired, and {staff_name(keeper + crew_size - 1)} has been taken on. "
          "The logbook has gone with the last keeper. "
        }
        "On the desk there is a ring of keys, and this."
      </p>
      <Letter note={note} keeper={keeper}/>
      <button class="primary" autofocus on.click={on.close()}>"Take the keys"</button>
    </div>
  </dialog.AlertDialog>
}
