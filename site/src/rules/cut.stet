// A cut that has been kept. It knows its parts only by id, since titles and facts are the film's.
import ./film { Act, Level, Sequence }
import ./scene { Scene }
import ./timecode { Seconds }

pub data KeptScene {
  key id: Int,
  length: Seconds,
  is_lifted: Bool,
  lift_number: Size,
} where is_lifted or lift_number == 0

pub data KeptSequence { key id: Int, scenes: List<KeptScene> }
pub data KeptAct { key id: Int, sequences: List<KeptSequence> }
pub data Cut { key id: Int, name: Text, acts: List<KeptAct> }

// Only a cut's name ever changes. Its id isn't enough, since another cut may get that once it's gone.
pub fn Cut.is_same_as(self, other: Cut) -> Bool { @id == other.id and @acts == other.acts }

pub data KeptPart { id: Int, level: Level }

pub fn Cut.parts(self) -> List<KeptPart> {
  var found = List<KeptPart>()
  for act in @acts {
    found.push(KeptPart { id: act.id, level: :act })
    for sequence in act.sequences {
      found.push(KeptPart { id: sequence.id, level: :sequence })
      for shot in sequence.scenes { found.push(KeptPart { id: shot.id, level: :scene }) }
    }
  }

  found
}

// All that a cut holds of these acts.
pub fn kept_acts(acts: [Act]) -> List<KeptAct> {
  acts.map(act => KeptAct { id: act.id, sequences: act.sequences.map(kept_sequence) })
}

fn kept_sequence(sequence: Sequence) -> KeptSequence {
  KeptSequence { id: sequence.id, scenes: sequence.scenes.map(kept_scene) }
}

fn kept_scene(scene: Scene) -> KeptScene {
  KeptScene {
    id: scene.id,
    length: scene.length,
    is_lifted: scene.is_lifted,
    lift_number: scene.lift_number,
  }
}
