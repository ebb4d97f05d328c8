// Small films for the rules' tests.
import ./film { Act, Film, Sequence }
import ./scene { Scene }

// Reads a sketch such as "ab,c|d", where a letter is a scene, a comma ends a sequence and a bar
// ends an act. Scene a lasts one minute, b two, and so on. A capital is a lifted scene.
// The scenes' ids are 1 for a and so on, the first act's is 100, and its first sequence's is 101.
pub fn sketched(sketch: Str) -> Film {
  var acts = List<Act>()
  for a, act in sketch.split('|').list() {
    var sequences = List<Sequence>()
    for q, letters in act.split(',').list() {
      sequences.push(Sequence { id: 101 + 100 * a + q, scenes: letters.bytes.map(lettered) })
    }

    acts.push(Act { id: 100 + 100 * a, sequences })
  }

  Film { title: "Sketch", slot: 300, acts }
}

fn lettered(letter: u8) -> Scene {
  number = Int(letter % 32)
  Scene {
    id: number,
    title: "{Char(letter)}".lower_ascii(),
    length: number * 60,
    is_lifted: letter < 'a',
  }
}

pub fn sketch_of(film: Film) -> Text {
  film.acts
    .map(act => act.sequences.map(it => it.scenes.map(letter_of).join("")).join(","))
    .join("|")
}

fn letter_of(scene: Scene) -> Text {
  if scene.is_lifted { scene.title.upper_ascii() } else { scene.title }
}
