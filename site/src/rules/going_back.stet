// Putting a kept cut back on the paper.
import ./cut { Cut, KeptAct, KeptScene, KeptSequence }
import ./film { Act, Film, Part, Place, Sequence }
import ./keeping
import ./lifting { has_lifts_left, lifts_to_spare }
import ./meaning { has_distinct_ids, has_distinct_kept_ids, id_at, is_above, shows_cut }
import ./scene { Scene }
import ./sharing

// Whether going back to the cut would change nothing.
pub fn is_on_paper(film: Film, kept: Cut) -> Bool {
  claim if result { shows_cut(film, kept.acts) }

  proof having_its_acts_shows_a_cut(film, kept)
  has_acts(film.acts, kept.acts) and has_order_of_lifts(film, kept)
}

// Each kept part is in its place and as it was kept. Any scene that comes after them is lifted.
fn has_acts(acts: [Act], kept: [KeptAct]) -> Bool {
  kept.size <= acts.size and every a, act in acts {
    if kept.get(a) is some(was) {
      act.id == was.id and has_sequences(act.sequences, was.sequences)
    } else {
      has_sequences(act.sequences, [])
    }
  }
}

fn has_sequences(sequences: [Sequence], kept: [KeptSequence]) -> Bool {
  kept.size <= sequences.size and every q, sequence in sequences {
    if kept.get(q) is some(was) {
      sequence.id == was.id and has_scenes(sequence.scenes, was.scenes)
    } else {
      has_scenes(sequence.scenes, [])
    }
  }
}

fn has_scenes(scenes: [Scene], kept: [KeptScene]) -> Bool {
  kept.size <= scenes.size and every s, now in scenes {
    if kept.get(s) is some(was) {
      now.id == was.id and now.length == was.length and now.is_lifted == was.is_lifted
    } else {
      now.is_lifted
    }
  }
}

proof fn having_its_acts_shows_a_cut(film: Film, kept: Cut) {
  claim if has_acts(film.acts, kept.acts) { shows_cut(film, kept.acts) }

  if not has_acts(film.acts, kept.acts) { return }
  prove every a, act in film.acts {
    has_sequences(act.sequences, if a < kept.acts.size { kept.acts[a].sequences[..] } else { [] })
  }

  prove every a, act in film.acts {
    every q, sequence in act.sequences {
      if a < kept.acts.size and q < kept.acts[a].sequences.size {
        sequence.id == kept.acts[a].sequences[q].id
          and has_scenes(sequence.scenes, kept.acts[a].sequences[q].scenes)
      } else {
        has_scenes(sequence.scenes, [])
      }
    }
  }
}

// The numbers themselves don't count, so a scene that's restored and lifted again may be as it was.
fn has_order_of_lifts(film: Film, kept: Cut) -> Bool {
  var lifts = List<(Size, Size)>()
  for a, act in kept.acts {
    for q, sequence in act.sequences {
      for s, was in sequence.scenes {
        now = film.acts[a].sequences[q].scenes[s]
        if was.is_lifted { lifts.push((was.lift_number, now.lift_number)) }
      }
    }
  }

  lifts.all(one => lifts.all(other => (one.0 < other.0) == (one.1 < other.1)))
}

spec fn has_part(film: Film, id: Int) -> Bool {
  any place: Place { id_at(film, place) == id }
}

spec fn loses_no_part(was: Film, now: Film) -> Bool {
  every place: Place {
    if id_at(was, place) is some(id) { has_part(now, id) }
  }
}

// If no cut is on the paper, the paper is kept first, so that no work is lost.
pub fn go_back(edit film: Film, kept: Cut) {
  claim if old film.cuts.has(kept) { shows_cut(film, kept.acts) }
  claim loses_no_part(old film, film)

  // No kept cut is harmed, and what was playing can be had again from one of them.
  claim film.cuts.starts_with(old film.cuts)
  claim film == old film or any other in film.cuts { shows_cut(old film, other.acts) }

  claim film.title == old film.title and film.slot == old film.slot
  claim film == old film or has_lifts_left(film, lifts_to_spare)
  claim if has_distinct_ids(old film) and has_distinct_kept_ids(kept.acts) {
    has_distinct_ids(film)
  }

  if not film.cuts.has(kept) or is_on_paper(film, kept) { return }
  if not film.cuts.any(other => is_on_paper(film, other)) {
    keeping.keep(edit film, name_for_paper(film.cuts))
  }

  words = sharing.all_words(film)
  film.acts = laid_over(film, kept).acts
  lifting.make_room(edit film)
  sharing.set_aside(edit film, words)
}

// For lemmas, which can't call a function that edits its argument. The page calls `go_back`.
pub fn after_go_back(take film: Film, kept: Cut) -> Film {
  go_back(edit film, kept)
  film
}

fn name_for_paper(cuts: [Cut]) -> Text {
  claim keeping.refusal(cuts, result) is none

  var name = "Before going back", count = 1
  while keeping.refusal(cuts, name) is not none {
    count += 1
    name = "Before going back {count}"
  }

  name
}

// The cut's outline, with each part that only the paper has at the end of the one that it's in.
fn laid_over(paper: Film, kept: Cut) -> Film {
  claim shows_cut(result, kept.acts) and loses_no_part(paper, result)
  claim if has_distinct_kept_ids(kept.acts) { has_distinct_ids(result) }

  var laid = sharing.outline_of(paper, kept)
  lifting.make_room(edit laid)
  (last_kept, scenes) = (lifting.highest_in(laid), paper.scenes())
  for a, act in paper.acts {
    invariant is_laid_up_to(paper, kept, laid, :act(a))

    if laid.place_of(act.id) is none { append(edit laid, :act(Act { ..act, sequences: [] }), none) }
    for q, sequence in act.sequences {
      invariant is_laid_up_to(paper, kept, laid, :sequence(a, q))

      if laid.place_of(sequence.id) is none {
        append(edit laid, :sequence(Sequence { ..sequence, scenes: [] }), laid.place_of(act.id))
      }

      for s, scene in sequence.scenes {
        invariant is_laid_up_to(paper, kept, laid, :scene(a, q, s))

        if laid.place_of(scene.id) is not none { continue }

        // These count as lifted after the cut's own, in the order that they went or are going now.
        earlier = scenes.count(other => went_before(other, scene))
        lifted = Scene { ..scene, is_lifted: true, lift_number: last_kept + 1 + earlier }
        append(edit laid, :scene(lifted), laid.place_of(sequence.id))
      }
    }
  }

  laid
}

spec fn is_laid_up_to(paper: Film, kept: Cut, laid: Film, next: Place) -> Bool {
  shows_cut(laid, kept.acts)
    and (has_distinct_ids(laid) or not has_distinct_kept_ids(kept.acts))
    and every place: Place {
      if id_at(paper, place) is some(id) and is_above(place, next) { has_part(laid, id) }
    }
}

fn went_before(one: Scene, other: Scene) -> Bool {
  one.is_lifted and (not other.is_lifted or one.lift_number < other.lift_number)
}

// Puts a part at the end of the one at `outer`, or an act at the end of the film.
fn append(edit film: Film, take part: Part, outer: Place?) {
  proved require not has_part(film, part.id()) and match part {
    :act(act) => act.sequences.is_empty()
    :sequence(sequence) => sequence.scenes.is_empty()
    :scene(scene) => scene.is_lifted
  }

  claim every id: Int {
    if id == part.id() or has_part(old film, id) { has_part(film, id) }
  }

  claim every kept: List<KeptAct> {
    if shows_cut(old film, kept) { shows_cut(film, kept) }
  }

  claim if has_distinct_ids(old film) { has_distinct_ids(film) }

  spec was = film
  match (part, outer) {
    (:act(act), none) => film.acts.push(act)
    (:sequence(sequence), some(:act(a))) => film.acts[a].sequences.push(sequence)
    (:scene(scene), some(:sequence(a, q))) => film.acts[a].sequences[q].scenes.push(scene)
    else => panic("a part has the same level in every cut")
  }

  spec end = match outer {
    some(:act(a)) => Place.sequence(a, was.acts[a].sequences.size)
    some(:sequence(a, q)) => Place.scene(a, q, was.acts[a].sequences[q].scenes.size)
    else => Place.act(was.acts.size)
  }

  prove every place: Place { place == end or id_at(film, place) == id_at(was, place) }
}
