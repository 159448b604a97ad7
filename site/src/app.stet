// Do Not Touch the Valve. README.md says where to find each part.
import widgets/dialog
import widgets/toasts
import widgets/tooltips
import ./century { Century }
import ./journal
import ./links
import ./plumbing { Plumbing }
import ./saving
import ./session
import ./views/ending { Ending }
import ./views/erasing
import ./views/office { Office }
import ./views/sharing { BrowserCopier, Copier }
import ./views/title { Title }

with Copier = BrowserCopier {}

// No control, on any screen, erases a century or any of its moves without asking.
claim before saving.save_century_then_lines(seen, next, _) {
  saving.loses_nothing(seen, next) or dialog.confirm returned true
}

// Only `ask_to_erase` erases, since it takes care that the answer is about the century that goes.
claim never uses saving.abandon except [erasing.ask_to_erase]
claim never uses saving.begin_over except [erasing.ask_to_erase, saving.begin]

// A move is saved only by the function that has first tried it against the rules.
claim never uses saving.add_move except [session.play]

// Nothing is ever copied but a link, which is made from only an address and a works number.
claim before Copier.write(link) {
  any links.link_to(_, _) returned made { made == link }
}

claim never uses Clipboard.write except [BrowserCopier.write]

// Before the ending, nothing on the page reads a law but a move and the analyst, and `secrecy`
// proves how little those two tell.
claim never uses Plumbing.law except [Century.play, Century.finding, Ending]
claim never uses Plumbing.signs_after except [Century.play]
claim never uses Plumbing.signs_from except [Ending]

// Nor can the page ask either of them what would happen. It has only the moves that were made.
claim never uses Century.play except [session.play, session.replayed]
claim never uses Century.analyze except [Century.play]
claim never uses Century.finding except [journal.finding, journal.fits_finding]

view Page() {
  <div class="page light">
    match session.works {
      none => <Title/>
      some(works) if session.game.dig_up() is some(dig) => {
        <Ending key={saving.save} dig={dig} works={works}/>
      }
      some(works) => <Office works={works}/>
    }
    <dialog.ConfirmDialog/>
    <toasts.ToastList/>
    <tooltips.Tooltips/>
  </div>
}
