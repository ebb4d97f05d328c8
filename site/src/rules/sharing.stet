// What cuts share. A part's title and facts are stored once: on the paper, or else among the film's
// deleted parts. So no edit can reach one cut and miss another.
import ./cut { Cut, KeptScene }
import ./film { Act, Film, Place, Sequence, Words }
import ./meaning { id_at, kept_id_at, shows_cut }
import ./scene { Scene }

// The words of every part, whether it's on the paper or only in a kept cut.
pub fn all_words(film: Film) -> List<Words> { on_paper(film) + film.deleted }

fn on_paper(film: Film) -> List<Words> {
  var found = List<Words>()
  for act in film.acts {
    found.push(Words { id: act.id, level: :act, title: act.title })
    for sequence in act.sequences {
      found.push(Words { id: sequence.id, level: :sequence, title: sequence.title })
      for scene in sequence.scenes {
        found.push(Words {
          id: scene.id,
          level: :scene,
          title: scene.title,
          reveals: scene.reveals,
          relies_on: scene.relies_on,
        })
      }
    }
  }

  found
}

// Of these words, holds on to those that a kept cut needs and the paper doesn't have.
pub fn set_aside(edit film: Film, words: [Words]) {
  claim film == Film { ..old film, deleted: film.deleted }

  kept = Set.of(cut.ids_in(film.cuts))
  shown = Set.of(on_paper(film).map(part => part.id))
  film.deleted = words.filter(part => kept.has(part.id) and not shown.has(part.id))
}

// A kept cut's outline, with the titles and facts that its parts have now.
pub fn outline_of(film: Film, kept: Cut) -> Film {
  claim cut.kept_acts(result.acts) == kept.acts
  claim shows_cut(result, kept.acts)
  claim every place: Place { id_at(result, place) == kept_id_at(kept.acts, place) }

  words = Map.of(all_words(film), part => (part.id, part))
  acts = kept.acts.map(act => Act {
    id: act.id,
    title: words[act.id].title,
    sequences: act.sequences.map(sequence => Sequence {
      id: sequence.id,
      title: words[sequence.id].title,
      scenes: sequence.scenes.map(scene => worded(scene, words[scene.id])),
    }),
  })

  Film { title: film.title, slot: film.slot, acts, cuts: [], deleted: [] }
}

fn worded(kept: KeptScene, words: Words) -> Scene {
  Scene {
    id: kept.id,
    title: words.title,
    length: kept.length,
    reveals: words.reveals,
    relies_on: words.relies_on,
    is_lifted: kept.is_lifted,
    lift_number: kept.lift_number,
  }
}
