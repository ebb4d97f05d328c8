import widgets/dialog
import widgets/shortcuts
import widgets/toasts
import widgets/tooltips
import ./commands
import ./saves
import ./unreadable
import ./views/bar { Bar }
import ./views/outline { Outline }
import ./views/side { Side }

view Page() {
  <div class="light" on.keydown={commands.press(event)}>
    <Bar/>
    if saves.is_unreadable {
      <p class="alert warning" role="alert">
        "The film saved in this browser couldn’t be read, so this isn’t your latest work. "
        <button class="link" on.click={unreadable.download()}>
          "Download the unreadable save"
        </button>
      </p>
    }
    <div class="desk"><Outline/><Side/></div>
    if commands.shows_help { <KeysHelp/> }
    <dialog.ConfirmDialog/>
    <toasts.ToastList/>
    <tooltips.Tooltips/>
  </div>
}

view KeysHelp() {
  <dialog.Dialog aria-label="Keys" on.close={commands.set_help(false)}>
    <h2>"Keys"</h2>
    <shortcuts.Sheet commands={commands.all}/>
    <footer><button on.click={commands.set_help(false)}>"Done"</button></footer>
  </dialog.Dialog>
}
