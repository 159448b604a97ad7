// Do Not Touch the Valve. README.md says where to find each part.
import widgets/dialog
import widgets/tooltips
import ./session
import ./views/ending { Ending }
import ./views/office { Office }
import ./views/title { Title }

// No control, on any screen, erases a century or any of its moves without asking.
claim before session.replace_save(seen, next) {
  session.loses_nothing(seen, next) or dialog.confirm returned true
}

view Page() {
  <div class="page light">
    match session.works {
      none => <Title/>
      some(works) if session.game.dig_up() is some(dig) => {
        <Ending key={session.save} dig={dig} works={works}/>
      }
      some(_) => <Office/>
    }
    <dialog.ConfirmDialog/>
    <tooltips.Tooltips/>
  </div>
}
