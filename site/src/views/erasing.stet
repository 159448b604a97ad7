// The question that comes before any century is erased.
import widgets/dialog
import ../saving
import ../works_numbers { WorksNumber }

// Erases the century if the player agrees. A century at the `next` works takes its place, and
// without one the page goes back to its first screen.
pub fn ask_to_erase(
  question: Str,
  loss: Str,
  accept: Str,
  decline: Str? = none,
  next: WorksNumber? = none,
) {
  // Another tab may play on, or begin a new century, while the question is open. A yes is only for
  // the century that was there when it was asked, so that one is copied first.
  seen = copy saving.save
  is_sure = await dialog.confirm(
    question,
    detail: loss,
    accept: accept,
    decline: decline,
    is_destructive: true,
  )
  if not is_sure { return }
  if next is some(works) { saving.begin_over(seen, works) } else { saving.abandon(seen) }
}
