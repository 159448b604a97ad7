// Do Not Touch the Valve. README.md says where to find each part.
import widgets/dialog
import widgets/tooltips
import ./session
import ./views/office { Office }
import ./views/title { Title }

view Page() {
  <div class="page light">
    if session.works is none { <Title/> } else { <Office/> }
    <dialog.ConfirmDialog/>
    <tooltips.Tooltips/>
  </div>
}
