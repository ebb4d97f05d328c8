// Writing in the outline.
import ./film { Film, Place }
import ./scene { Scene }

pub fn retitle(edit film: Film, place: Place, title: Str) {
  match place {
    :act(a) => film.acts[a].title = title
    :sequence(a, q) => film.acts[a].sequences[q].title = title
    :scene(a, q, s) => film.acts[a].sequences[q].scenes[s].title = title
  }
}

pub fn change_scene(edit film: Film, place: Place, change: fn(edit Scene)) {
  :scene(a, q, s) = place else panic("this isn't a scene's place")
  change(edit film.acts[a].sequences[q].scenes[s])
}
