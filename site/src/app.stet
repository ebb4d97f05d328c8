import widgets/dialog
import widgets/tooltips
import ./project
import ./views/bar { Bar }
import ./views/outline { Outline }
import ./views/side { Side }

view Page() {
  <div class="light">
    <Bar/>
    if project.is_unreadable {
      <p class="alert warning" role="alert">
        "The film saved in this browser couldn’t be read, so this is the sample."
      </p>
    }
    <div class="desk"><Outline/><Side/></div>
    <dialog.ConfirmDialog/>
    <tooltips.Tooltips/>
  </div>
}
