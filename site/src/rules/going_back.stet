// Putting a kept cut back on the paper.
import ./cut { Cut, KeptAct, KeptScene, KeptSequence }
import ./film { Act, Film, Part, Place, Sequence }
import ./keeping
import ./lifting
import ./scene { Scene }
import ./sharing

// Whether going back to the cut would change nothing.
pub fn is_on_paper(film: Film, kept: Cut) -> Bool {
  has_acts(film.acts, kept.acts) and has_order_of_lifts(film, kept)
}

// Each kept part is in its place and as it was kept. Any scene that comes after them is lifted.
pub fn has_acts(acts: [Act], kept: [KeptAct]) -> Bool {
  kept.size <= acts.size and every a, act in acts {
    if kept.get(a) is some(was) {
      act.id == was.id and has_sequences(act.sequences, was.sequences)
    } else {
      has_sequences(act.sequences, [])
    }
  }
}

pub fn has_sequences(sequences: [Sequence], kept: [KeptSequence]) -> Bool {
  kept.size <= sequences.size and every q, sequence in sequences {
    if kept.get(q) is some(was) {
      sequence.id == was.id and has_scenes(sequence.scenes, was.scenes)
    } else {
      has_scenes(sequence.scenes, [])
    }
  }
}

pub fn has_scenes(scenes: [Scene], kept: [KeptScene]) -> Bool {
  kept.size <= scenes.size and every s, now in scenes {
    if kept.get(s) is some(was) {
      now.id == was.id and now.length == was.length and now.is_lifted == was.is_lifted
    } else {
      now.is_lifted
    }
  }
}

// The numbers themselves don't count, so a scene that's restored and lifted again may be as it was.
fn has_order_of_lifts(film: Film, kept: Cut) -> Bool {
  var lifts = List<(Size, Size)>()
  for a, act in kept.acts {
    for q, sequence in act.sequences {
      for s, was in sequence.scenes {
        now = film.acts[a].sequences[q].scenes[s]
        if was.is_lifted { lifts.push((was.lift_number, now.lift_number)) }
      }
    }
  }

  lifts.all(one => lifts.all(other => (one.0 < other.0) == (one.1 < other.1)))
}

// If no cut is on the paper, the paper is kept first, so that no work is lost.
pub fn go_back(edit film: Film, kept: Cut) {
  if not film.cuts.has(kept) or is_on_paper(film, kept) { return }
  if not film.cuts.any(other => is_on_paper(film, other)) {
    keeping.keep(edit film, name_for_paper(film.cuts))
  }

  words = sharing.all_words(film)
  film.acts = laid_over(film, kept).acts
  lifting.make_room(edit film)
  sharing.set_aside(edit film, words)
}

fn name_for_paper(cuts: [Cut]) -> Text {
  claim keeping.refusal(cuts, result) is none

  var name = "Before going back", count = 1
  while keeping.refusal(cuts, name) is not none {
    count += 1
    name = "Before going back {count}"
  }

  name
}

// The cut's outline, with each part that only the paper has at the end of the one that it's in.
fn laid_over(paper: Film, kept: Cut) -> Film {
  var laid = sharing.outline_of(paper, kept)
  lifting.make_room(edit laid)
  (last_kept, shots) = (lifting.highest_in(laid), paper.scenes())
  for act in paper.acts {
    if laid.place_of(act.id) is none { append(edit laid, :act(Act { ..act, sequences: [] }), none) }
    for sequence in act.sequences {
      if laid.place_of(sequence.id) is none {
        append(edit laid, :sequence(Sequence { ..sequence, scenes: [] }), laid.place_of(act.id))
      }

      for shot in sequence.scenes {
        if laid.place_of(shot.id) is not none { continue }

        // These count as lifted after the cut's own, in the order that they went or are going now.
        earlier = shots.count(other => went_before(other, shot))
        lifted = Scene { ..shot, is_lifted: true, lift_number: last_kept + 1 + earlier }
        append(edit laid, :scene(lifted), laid.place_of(sequence.id))
      }
    }
  }

  laid
}

fn went_before(one: Scene, other: Scene) -> Bool {
  one.is_lifted and (not other.is_lifted or one.lift_number < other.lift_number)
}

// Puts a part at the end of the one at `outer`, or an act at the end of the film.
fn append(edit film: Film, take part: Part, outer: Place?) {
  match (part, outer) {
    (:act(act), none) => film.acts.push(act)
    (:sequence(sequence), some(:act(a))) => film.acts[a].sequences.push(sequence)
    (:scene(shot), some(:sequence(a, q))) => film.acts[a].sequences[q].scenes.push(shot)
    else => panic("a part has the same level in every cut")
  }
}
