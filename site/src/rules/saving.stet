// A film as text, for the browser's storage and for files.
import json
import unicode
import ./contents
import ./film { Film }
import ./lifting { has_lifts_left, lifts_to_spare }
import ./meaning { has_distinct_ids, has_distinct_kept_ids }
import ./sharing

pub fn write(film: Film) -> Text { json.encode(film) }

// The page tells parts apart by id, and a scene's facts by their words, so repeats are refused.
pub fn parse(text: Str) -> Film? {
  claim if result is some(opened) { has_distinct_ids(opened) }
  claim if result is some(opened) { has_lifts_left(opened, lifts_to_spare) }
  claim if result is some(opened) {
    every kept in opened.cuts { has_distinct_kept_ids(kept.acts) }
  }

  var found = try json.try_decode<Film>(text)
  has_repeats = repeats(contents.lines(found).map(line => line.id))
    or found.scenes().any(scene => repeats(scene.reveals) or repeats(scene.relies_on))
  if has_repeats { return none }
  sharing.set_aside(edit found, copy found.deleted)
  if not has_sound_cuts(found) { return none }
  lifting.make_room(edit found)
  found
}

// Each cut has a name and an id of its own, and the film has words for each of its parts.
fn has_sound_cuts(film: Film) -> Bool {
  claim if result {
    every kept in film.cuts { has_distinct_kept_ids(kept.acts) }
  }

  names = film.cuts.map(kept => unicode.name_key(kept.name))
  has_repeats = repeats(names)
    or repeats(film.cuts.map(kept => kept.id))
    or repeats(film.deleted.map(gone => gone.id))
    or film.deleted.any(gone => repeats(gone.reveals) or repeats(gone.relies_on))
  if has_repeats or names.has("") { return false }

  levels = Map.of(sharing.all_words(film), part => (part.id, part.level))
  film.cuts.all(kept => {
    parts = kept.parts()
    not repeats(parts.map(part => part.id))
      and parts.all(part => levels.get(part.id) == part.place.level())
  })
}

fn repeats<T: Key + Copy>(items: [T]) -> Bool { Set.of(items).size < items.size }
