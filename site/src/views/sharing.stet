// Opening a link to a works, and copying one.
import browser
import router
import widgets/dialog
import widgets/toasts
import ../links
import ../saving
import ../session
import ../works_numbers { WorksNumber }
import ./erasing { ask_to_erase }

const no_works = "That link doesn’t name a works."

task follow_link {
  // The notice has no time limit, since a link may open in a tab that nobody is watching yet. This
  // takes it away once a century is begun or left.
  restart on session.works

  value = copy router.query("works") else return

  // A link is followed only once, and not again at each reload. A path that begins "//" can't be
  // named, so there the query is only emptied.
  router.replace(Href.on_this_site(links.page_of(router.url)) else "?")
  match links.works_named(value) {
    some(works) => begin_linked(works)
    none => _ = await toasts.show_with_button(no_works, "OK", kind: :warning, duration: 0s)
  }
}

pub live is_asking = begin_linked.running

// This asks only if there's something to lose.
action begin_linked(works: WorksNumber) {
  skip if running

  if saving.save == saving.new_save(works) { return }

  loss = match session.works {
    some(kept) => "You have a century at works no. {kept}. Its notes and customs will be lost."
    none if saving.is_unreadable => "A saved century couldn’t be read. This one will replace it."
    none => return saving.begin(works)
  }

  await ask_to_erase(
    "Erase your century, and begin works no. {works}?",
    loss: loss,
    accept: "Erase it and begin",
    decline: "Keep my century",
    next: works,
  )
}

// This stands before the clipboard so that a test can have the browser refuse.
pub port Copier {
  write(link: Str) within forever -> copied | refused
}

pub data BrowserCopier {}

pub BrowserCopier is Copier {
  fn write(self, link: Str) -> Copier.write {
    if await Clipboard.write(link) { :copied } else { :refused }
  }
}

pub view CopyLink(works: WorksNumber, ...button) {
  var uncopied: Text? = none

  action copy_link() {
    skip if running

    link = links.link_to(window.location.href, works)
    if await Copier.write(link) is :copied {
      toasts.show("Link copied", kind: :success)
    } else {
      @uncopied = link
    }
  }

  <button ... on.click={copy_link()}>"Copy link"</button>
  if @uncopied is some(link) {
    <dialog.Dialog aria-label="Copy the link by hand" on.close={@uncopied = none}>
      <div class="by-hand">
        <label>
          "This browser wouldn’t copy the link, so here it is to copy by hand."
          <textarea readonly autofocus value={link} on.mount={element.select()}></textarea>
        </label>
        <button class="primary" on.click={@uncopied = none}>"Done"</button>
      </div>
    </dialog.Dialog>
  }
}
