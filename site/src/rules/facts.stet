// Entering facts. A fact is just its words, so these steer the editor to the words she used before.
import unicode
import ./audience
import ./film { Film }
import ./scene { Fact, Scene }

// Every fact that's mentioned, once each, in the order that viewers learn them. Those that they
// never learn come last.
pub fn mentioned(scenes: [Scene]) -> List<Fact> {
  var found = List<Fact>()
  for scene in scenes {
    for fact in scene.relies_on + scene.reveals { found.push_unique(fact) }
  }

  found.sorted_by(fact => audience.first_telling(scenes, fact) else scenes.size)
}

// Drops stray spaces and a closing period.
pub fn tidy(typed: Str) -> Fact {
  words = unicode.trim(typed)
  (words.strip_suffix(".") else words).words().list().join(" ")
}

fn spelling_key(fact: Str) -> Text { unicode.name_key(tidy(fact).replace("’", "'")) }

// The known fact that these words spell, whatever their case or apostrophes.
pub fn spelled(known: [Fact], typed: Str) -> Fact? {
  wanted = spelling_key(typed)
  known.first_where(fact => spelling_key(fact) == wanted)
}

// What was typed, and then the known facts that have all its words. Enter takes the first, so
// "the brothers speak" is never turned into "the brothers no longer speak".
pub fn suggestions(known: [Fact], typed: Str) -> List<Fact> {
  wanted = spelling_key(typed)
  if wanted.is_empty() { return known }
  matches = known.filter(fact => wanted.words().all(word => spelling_key(fact).contains(word)))
  exact = spelled(known, typed) else tidy(typed)
  [exact] + matches.filter(fact => fact != exact)
}

// If the film already has the fact `to`, the two become one.
pub fn reword(edit film: Film, from: Fact, to: Fact) {
  for edit act in film.acts {
    for edit sequence in act.sequences {
      for edit scene in sequence.scenes {
        scene.reveals = reworded(scene.reveals, from, to)
        scene.relies_on = reworded(scene.relies_on, from, to)
      }
    }
  }
}

fn reworded(facts: [Fact], from: Fact, to: Fact) -> List<Fact> {
  var kept = List<Fact>()
  for fact in facts {
    kept.push_unique(if fact == from { to } else { fact })
  }

  kept
}
