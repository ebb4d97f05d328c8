// Entering facts. A fact is just its words, so these steer the editor to the words she used before.
import unicode
import ./audience
import ./film { Film, Place, Words }
import ./meaning { found_at, has_same_outline, is_told_above, written_at }
import ./scene { Fact, Scene, has_no_repeats, once_each }

// Every fact that's mentioned, once each, in the order that viewers learn them. Those that they
// never learn come last.
pub fn mentioned(scenes: [Scene]) -> List<Fact> {
  var found = List<Fact>()
  for scene in scenes {
    for fact in scene.relies_on + scene.reveals { found.push_unique(fact) }
  }

  found.sorted_by(fact => audience.first_telling(scenes, fact) else scenes.size)
}

// These facts, and then those that only a kept cut's deleted scenes have.
pub fn with_deleted(take known: List<Fact>, deleted: [Words]) -> List<Fact> {
  for gone in deleted {
    for fact in gone.relies_on + gone.reveals { known.push_unique(fact) }
  }

  known
}

// Drops stray spaces and closing periods.
pub fn tidy(typed: Str) -> Fact {
  var words = unicode.trim(typed)
  while (words.strip_suffix(".") else words.strip_suffix("…")) is some(shorter) {
    words = unicode.trim(shorter)
  }

  unicode.words(words).join(" ")
}

fn spelling_key(fact: Str) -> Text {
  var plain = tidy(fact)
  for apostrophe in ["’", "‘", "ʼ"] { plain = plain.replace(apostrophe, "'") }
  for quote in ["“", "”"] { plain = plain.replace(quote, `"`) }
  unicode.name_key(plain)
}

// The known fact that these words spell, whatever their case or apostrophes.
pub fn spelled(known: [Fact], typed: Str) -> Fact? {
  wanted = spelling_key(typed)
  known.first_where(fact => spelling_key(fact) == wanted)
}

// The fact that these words stand for, which may be a new one. It's none for a blank.
pub fn meant(known: [Fact], typed: Str) -> Fact? {
  if tidy(typed).is_empty() { none } else { spelled(known, typed) else tidy(typed) }
}

// What was typed, and then the known facts that have all its words. Enter takes the first, so
// "the brothers speak" is never turned into "the brothers no longer speak". For that reason
// there are none if what was typed can't be offered, since it's blank or is already `noted`.
pub fn suggestions(known: [Fact], typed: Str, noted: [Fact] = []) -> List<Fact> {
  if typed.is_empty() { return known }
  exact = meant(known, typed) else return []
  if noted.has(exact) { return [] }
  wanted = spelling_key(typed)
  matches = known.filter(fact => wanted.words().all(word => spelling_key(fact).contains(word)))
  [exact] + matches.filter(fact => fact != exact)
}

spec fn renamed(fact: Fact, from: Fact, to: Fact) -> Fact {
  if fact == from { to } else { fact }
}

// The list has `to` in place of `from`, every other fact that it had, and none twice.
spec fn is_reworded(was: [Fact], now: [Fact], from: Fact, to: Fact) -> Bool {
  has_no_repeats(now) and every fact: Fact {
    now.has(fact) == ((fact != from and was.has(fact)) or (fact == to and was.has(from)))
  }
}

spec fn is_scene_reworded(was: Scene, now: Scene, from: Fact, to: Fact) -> Bool {
  now == Scene { ..was, reveals: now.reveals, relies_on: now.relies_on }
    and is_reworded(was.reveals, now.reveals, from, to)
    and is_reworded(was.relies_on, now.relies_on, from, to)
}

// If the film already has the fact `to`, the two become one.
pub fn reword(edit film: Film, from: Fact, to: Fact) {
  claim has_same_outline(old film, Film { ..film, deleted: old film.deleted })
  claim every place: Place {
    if found_at(old film, place) is some(:scene(was)) {
      found_at(film, place) is some(:scene(now)) and is_scene_reworded(was, now, from, to)
    } else {
      written_at(film, place) == written_at(old film, place)
    }
  }

  // It reaches the scenes that are only in kept cuts.
  claim film.deleted.size == old film.deleted.size and every at, was in old film.deleted {
    now = film.deleted[at]
    now == Words { ..was, reveals: now.reveals, relies_on: now.relies_on }
      and is_reworded(was.reveals, now.reveals, from, to)
      and is_reworded(was.relies_on, now.relies_on, from, to)
  }

  // Viewers still know all that they did at each point, so no scene is left in the dark.
  claim every place: Place {
    every fact: Fact {
      if is_told_above(old film, place, fact) {
        is_told_above(film, place, renamed(fact, from, to))
      }
    }
  }

  film.change_each_scene(was => reworded_scene(was, from, to))
  film.deleted = film.deleted.map(was => Words {
    ..was,
    reveals: reworded(was.reveals, from, to),
    relies_on: reworded(was.relies_on, from, to),
  })
}

fn reworded_scene(was: Scene, from: Fact, to: Fact) -> Scene {
  claim is_scene_reworded(was, result, from, to)

  Scene {
    ..was,
    reveals: reworded(was.reveals, from, to),
    relies_on: reworded(was.relies_on, from, to),
  }
}

fn reworded(facts: [Fact], from: Fact, to: Fact) -> List<Fact> {
  claim is_reworded(facts, result, from, to)

  once_each(facts.map(fact => if fact == from { to } else { fact }))
}
