// What can be done with the film as a whole.
import icons { Icon }
import storage
import uploads { DropZone, FileButton }
import widgets/dialog { Dialog }
import widgets/menus { Menu, MenuItem }
import ../commands
import ../desk
import ../downloading { download }
import ../dropped
import ../other_tabs
import ../project
import ../rules/film { Film }
import ../rules/saving
import ../sample
import ../saves
import ../unreadable

pub view FilmMenu() {
  var is_changing_film = false

  <Menu class="ghost icon" aria-label="Menu">
    view label() { <Icon name={icons.menu}/> }
    <MenuItem on.click={desk.turn_to_kept_cuts()}>"Go to the kept cuts"</MenuItem>
    <MenuItem on.click={@is_changing_film = true}>"Start or open another film…"</MenuItem>
    <MenuItem on.click={download(project.current)}>"Download this film"</MenuItem>
    <UnreadableSaveItem/>
    <MenuItem on.click={Window.print()}>"Print the contents"</MenuItem>
    <MenuItem on.click={commands.set_help(true)}>"Show the keys"</MenuItem>
  </Menu>
  if @is_changing_film { <AnotherFilm on.close={@is_changing_film = false}/> }
}

// This looks in the browser's storage each time that the menu opens.
view UnreadableSaveItem() {
  var is_there = unreadable.newest() is not none
  live any_save =
    storage.watch(saves.key, on.outside_change: @is_there = unreadable.newest() is not none)

  if @is_there {
    <MenuItem on.click={unreadable.download()}>"Download the unreadable save"</MenuItem>
  }
}

view AnotherFilm(on.close) {
  var refused_name: Text? = none

  fn change_to(next: Film) {
    // Closing the card can be a change too, and if that's dropped, so is this.
    if other_tabs.catch_up() == :was_behind {
      dropped.say_so()
    } else {
      desk.deselect()
      project.replace_film(next)
    }

    on.close()
  }

  action open(file: File) {
    restart if running

    text = await Files.read_text(file)
    match saving.parse(text else "") {
      some(opened) => change_to(opened)
      none => @refused_name = Files.name(file)
    }
  }

  <Dialog aria-label="Another film" on.close={on.close()}>
    <DropZone class="stack" on.files={for file in value { open(file) }}>
      <h2>"Another film"</h2>
      <p>
        "This browser keeps one film, so the next takes the place of “{project.current.name()}”"
        if not project.current.cuts.is_empty() { " and its kept cuts" }
        ". To keep that, "
        <button class="link" on.click={download(project.current)}>"download it first"</button>"."
      </p>
      <button on.click={change_to(sample.blank())}>"Start a blank outline"</button>
      <FileButton accept=".json" multiple={false} on.files={for file in value { open(file) }}>
        "Open a downloaded film"
      </FileButton>
      <button on.click={change_to(sample.harrow_and_sons())}>"Start over with the sample"</button>
      if @refused_name is some(name) {
        <p class="refusal" role="alert">
          "{name} couldn’t be read as an outline, so nothing has changed."
        </p>
      }
    </DropZone>
    <footer><button class="ghost" on.click={on.close()}>"Cancel"</button></footer>
  </Dialog>
}
