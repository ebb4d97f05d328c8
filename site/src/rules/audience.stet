// What a first-time viewer has been told, and the margin notes that follow from it. These functions
// take all of a film's scenes in order, lifted ones too, and a position among them.
import ./scene { Fact, Scene, has_no_repeats, once_each }

// A fact that a scene relies on too soon, and the positions of the other scenes that reveal it.
pub data Note { key fact: Fact, suppliers: List<Size> }

pub spec fn was_told(scenes: [Scene], at: Int, fact: Fact) -> Bool {
  any earlier in 0..at {
    not scenes[earlier].is_lifted and scenes[earlier].reveals.has(fact)
  }
}

pub spec fn lacks(scenes: [Scene], at: Int, fact: Fact) -> Bool {
  not scenes[at].is_lifted and scenes[at].relies_on.has(fact) and not was_told(scenes, at, fact)
}

// The position of the scene from which viewers learn a fact.
pub fn first_telling(scenes: [Scene], fact: Fact) -> Size? {
  claim (result is none) == not was_told(scenes, scenes.size, fact)
  claim if result is some(at) {
    at < scenes.size and was_told(scenes, at + 1, fact) and not was_told(scenes, at, fact)
  }

  scenes.find_where(scene => not scene.is_lifted and scene.reveals.has(fact))
}

// Whether viewers know a fact as the scene at this position begins.
pub fn knows(scenes: [Scene], at: Size, fact: Fact) -> Bool {
  require at <= scenes.size
  claim result == was_told(scenes, at, fact)

  first_telling(scenes, fact) is some(telling) and telling < at
}

// Nobody sees a lifted scene, so it has no notes until it's restored.
pub fn notes(scenes: [Scene], at: Size) -> List<Note> {
  require at < scenes.size
  claim every fact: Fact {
    result.any(note => note.fact == fact) == lacks(scenes, at, fact)
  }

  claim every note in result { are_suppliers(scenes, at, note.fact, note.suppliers) }

  // The editor is never sent to a scene that viewers have already seen.
  claim every note in result {
    every other in note.suppliers { other > at or scenes[other].is_lifted }
  }

  // No note is given twice, and none names a scene twice.
  claim has_no_repeats(result.map(note => note.fact))
  claim every note in result { is_rising(note.suppliers) }

  if scenes[at].is_lifted { return [] }
  untold = scenes[at].relies_on.filter(fact => not knows(scenes, at, fact))
  once_each(untold).map(fact => Note { fact, suppliers: suppliers(scenes, at, fact) })
}

// The notes beside each scene in turn.
pub fn margins(scenes: [Scene]) -> List<List<Note>> {
  claim result.size == scenes.size and every at, margin in result { margin == notes(scenes, at) }

  List.filled_by(scenes.size, at => notes(scenes, at))
}

// Whether `named` has every scene that reveals the fact, apart from the one at `at`, and no more.
pub spec fn are_suppliers(scenes: [Scene], at: Int, fact: Fact, named: [Size]) -> Bool {
  named.all(other => other < scenes.size) and every other in 0..scenes.size {
    named.has(other) == (other != at and scenes[other].reveals.has(fact))
  }
}

spec fn is_rising(positions: [Size]) -> Bool {
  every i in 1..positions.size { positions[i - 1] < positions[i] }
}

fn suppliers(scenes: [Scene], at: Size, fact: Fact) -> List<Size> {
  claim are_suppliers(scenes, at, fact, result) and is_rising(result)

  var found = List<Size>()
  for other, scene in scenes {
    if other != at and scene.reveals.has(fact) { found.push(other) }
  }

  found
}

pub spec fn is_lifted_copy(was: Scene, now: Scene) -> Bool {
  now == Scene { ..was, is_lifted: true, lift_number: now.lift_number }
}

// `after` is these scenes with those in first..end lifted.
pub spec fn lifts_run(scenes: [Scene], after: [Scene], first: Int, end: Int) -> Bool {
  after.size == scenes.size and every at, was in scenes {
    if first <= at < end { is_lifted_copy(was, after[at]) } else { after[at] == was }
  }
}

pub spec fn gains_a_note(scenes: [Scene], after: [Scene], at: Int) -> Bool {
  any fact in after[at].relies_on { lacks(after, at, fact) and not lacks(scenes, at, fact) }
}

// The positions of the scenes that would gain a note if those in first..end were lifted.
pub fn stranded_by_lifting(scenes: [Scene], first: Size, end: Size) -> List<Size> {
  require first <= end <= scenes.size
  claim is_rising(result) and result.all(at => at < scenes.size)
  claim every after: List<Scene> {
    if lifts_run(scenes, after, first, end) {
      every at in 0..scenes.size { result.has(at) == gains_a_note(scenes, after, at) }
    }
  }

  var lifted = scenes.list()
  for at in first..end { lifted[at].is_lifted = true }

  var stranded = List<Size>()
  for at in end..scenes.size {
    invariant is_rising(stranded) and stranded.all(passed => passed < at)
    invariant every passed in 0..at { stranded.has(passed) == gains_a_note(scenes, lifted, passed) }

    if notes(lifted, at).any(note => knows(scenes, at, note.fact)) { stranded.push(at) }
  }

  stranded
}
