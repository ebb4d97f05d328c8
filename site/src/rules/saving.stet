// A film as text, for the browser's storage and for files.
import json
import ./contents
import ./film { Film }
import ./lifting { has_lifts_left, lifts_to_spare }
import ./meaning { has_distinct_ids }

pub fn write(film: Film) -> Text { json.encode(film) }

// The page tells parts apart by id, and a scene's facts by their words, so repeats are refused.
pub fn parse(text: Str) -> Film? {
  claim if result is some(opened) { has_distinct_ids(opened) }
  claim if result is some(opened) { has_lifts_left(opened, lifts_to_spare) }

  var found = try json.try_decode<Film>(text)
  has_repeats = repeats(contents.lines(found).map(line => line.id))
    or found.scenes().any(scene => repeats(scene.reveals) or repeats(scene.relies_on))
  if has_repeats { return none }
  lifting.make_room(edit found)
  found
}

fn repeats<T: Key + Copy>(items: [T]) -> Bool { Set.of(items).size < items.size }
