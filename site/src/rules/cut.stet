// A cut that has been kept. It knows its parts only by id, since titles and facts are the film's.
import ./film { Act, Place, Sequence }
import ./meaning { is_above, kept_id_at }
import ./scene { Scene }
import ./timecode { Seconds }

pub data KeptScene { key id: Int, length: Seconds, is_lifted: Bool, lift_number: Size }
  where is_lifted or lift_number == 0

pub data KeptSequence { key id: Int, scenes: List<KeptScene> }
pub data KeptAct { key id: Int, sequences: List<KeptSequence> }
pub data Cut { key id: Int, name: Text, acts: List<KeptAct> }

// Only a cut's name ever changes. Its id isn't enough, since a later cut may be given that.
pub fn Cut.is_same_as(self, other: Cut) -> Bool { @id == other.id and @acts == other.acts }

pub data KeptPart { id: Int, place: Place }

pub fn Cut.parts(self) -> List<KeptPart> {
  claim every place: Place {
    if kept_id_at(@acts, place) is some(id) { result.has(KeptPart { id, place }) }
  }

  var found = List<KeptPart>()
  for a, act in @acts {
    invariant lists_all_above(@acts, found, :act(a))

    found.push(KeptPart { id: act.id, place: :act(a) })
    for q, sequence in act.sequences {
      invariant lists_all_above(@acts, found, :sequence(a, q))

      found.push(KeptPart { id: sequence.id, place: :sequence(a, q) })
      for s, scene in sequence.scenes {
        found.push(KeptPart { id: scene.id, place: :scene(a, q, s) })
      }
    }
  }

  found
}

spec fn lists_all_above(acts: [KeptAct], found: [KeptPart], next: Place) -> Bool {
  every place: Place {
    if kept_id_at(acts, place) is some(id) and is_above(place, next) {
      found.has(KeptPart { id, place })
    }
  }
}

pub fn ids_in(cuts: [Cut]) -> List<Int> {
  claim every kept in cuts {
    every place: Place {
      if kept_id_at(kept.acts, place) is some(id) { result.has(id) }
    }
  }

  cuts.flat_map(kept => kept.parts().map(part => part.id))
}

// All that a cut holds of these acts.
pub fn kept_acts(acts: [Act]) -> List<KeptAct> {
  acts.map(act => KeptAct { id: act.id, sequences: act.sequences.map(kept_sequence) })
}

fn kept_sequence(sequence: Sequence) -> KeptSequence {
  KeptSequence { id: sequence.id, scenes: sequence.scenes.map(kept_scene) }
}

fn kept_scene(scene: Scene) -> KeptScene {
  KeptScene {
    id: scene.id,
    length: scene.length,
    is_lifted: scene.is_lifted,
    lift_number: scene.lift_number,
  }
}
