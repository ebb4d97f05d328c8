import widgets/tooltips
import ./views/outline { Outline }

view Page() {
  <div class="light">
    <div class="desk"><Outline/></div>
    <tooltips.Tooltips/>
  </div>
}
