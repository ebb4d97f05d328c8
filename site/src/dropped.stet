// The messages that something was dropped because of another tab's change.
import widgets/toasts
import ./downloading
import ./rules/film { Film }

pub fn say_so() {
  show()
  finish_press()
}

pub fn hide() { show.stop() }

// The message goes when a change succeeds. But one press can ask for two, as a click does that
// takes the focus from a typed length. If the first was dropped, she hasn't had time to see that.
pub fn hide_unless_from_this_press() {
  if not finish_press.running { hide() }
}

// Only a toast that has a button can be taken away again.
action show() {
  restart if running

  message = "Another tab changed the film, so that wasn’t done."
  _ = await toasts.show_with_button(message, "OK", kind: :warning, duration: 0s)
}

// This is the only copy of that work, so it stays until it's dismissed, even once it's downloaded.
pub action offer_unsaved(unsaved: Film) {
  overlap if running

  message = "Another tab saved the film, so this tab’s unsaved changes were dropped. "
    + "The film that it had can be downloaded."
  while await toasts.show_with_button(message, "Download", kind: :warning, duration: 0s) {
    downloading.download(unsaved)
  }
}

action finish_press() {
  restart if running

  _ = await Window.wait_for_input(takes_escape: false)
}
