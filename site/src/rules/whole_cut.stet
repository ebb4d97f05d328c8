// The rules on going back and on the change list, carried through to the scenes that play. Each
// public lemma makes the calls that the page makes.
import ./changes { playing }
import ./contents
import ./cut { Cut, kept_acts }
import ./differences { are_distinct, total }
import ./film { Act, Film, Sequence }
import ./going_back
import ./meaning { found_at, has_distinct_ids, id_at, shows_cut }
import ./scene { Scene, time_in_cut }
import ./sharing
import ./whole_film

// The id and the length of each scene that plays, in order.
spec fn plays(scenes: [Scene]) -> [(Int, Int)] {
  scenes.filter(scene => not scene.is_lifted).map(scene => (scene.id, Int(scene.length)))
}

spec fn scenes_in(sequences: [Sequence]) -> [Scene] {
  sequences.flat_map(sequence => sequence.scenes)
}

spec fn scenes_of(acts: [Act]) -> [Scene] { acts.flat_map(act => scenes_in(act.sequences)) }

spec fn plays_the_same(one: Film, other: Film) -> Bool {
  plays(scenes_of(one.acts)) == plays(scenes_of(other.acts))
}

pub proof fn the_page_reads_those_scenes(film: Film) {
  claim if film.scenes() returns flat { flat == scenes_of(film.acts) }
}

// `then` is the film as it was when the cut was kept, and `now` is any film that has that cut.
pub proof fn going_back_plays_what_was_kept(then: Film, now: Film, kept: Cut) {
  require kept.acts == kept_acts(then.acts) and now.cuts.has(kept)
  claim if going_back.after_go_back(now, kept) returns after { plays_the_same(then, after) }

  if going_back.after_go_back(now, kept) returns after { showing_a_cut_plays_it(then, after) }
}

// So a cut's running time, and one side of its change list, are those of the film that was kept.
pub proof fn a_kept_cut_plays_what_was_kept(then: Film, now: Film, kept: Cut) {
  require kept.acts == kept_acts(then.acts)
  claim if sharing.outline_of(now, kept) returns laid { plays_the_same(then, laid) }

  if sharing.outline_of(now, kept) returns laid { showing_a_cut_plays_it(then, laid) }
}

// The amounts add up to the Total line's, and it's "No changes" just when the two play the same.
pub proof fn the_list_is_true(kept: Film, paper: Film) {
  require has_distinct_ids(kept) and has_distinct_ids(paper)
  require contents.lines(kept) returns _ and contents.lines(paper) returns _

  spec was = playing(kept.scenes())
  spec now = playing(paper.scenes())
  claim if changes.between(was, now) returns listed {
    total(listed) == time_in_cut(paper.scenes()) - time_in_cut(kept.scenes())
      and listed.is_empty() == (plays(kept.scenes()) == plays(paper.scenes()))
  }

  no_scene_plays_twice(kept)
  no_scene_plays_twice(paper)
  prove plays(was) == plays(kept.scenes()) and plays(now) == plays(paper.scenes())
  prove differences.are_alike(was, now) == (plays(was) == plays(now))
}

proof fn no_scene_plays_twice(film: Film) {
  require has_distinct_ids(film) and contents.lines(film) returns _
  claim are_distinct(playing(film.scenes()))

  whole_film.each_position_has_a_scene(film)
  prove are_distinct(film.scenes())
}

// `now` has the scenes of `was`, as they play, and then only lifted ones.
spec fn extends_scenes(was: [Scene], now: [Scene]) -> Bool {
  was.size <= now.size and every s, scene in now {
    if s < was.size {
      scene.id == was[s].id
        and scene.length == was[s].length
        and scene.is_lifted == was[s].is_lifted
    } else {
      scene.is_lifted
    }
  }
}

spec fn extends_sequences(was: [Sequence], now: [Sequence]) -> Bool {
  was.size <= now.size and every q, sequence in now {
    extends_scenes(if q < was.size { was[q].scenes[..] } else { [] }, sequence.scenes)
  }
}

spec fn extends_acts(was: [Act], now: [Act]) -> Bool {
  was.size <= now.size and every a, act in now {
    extends_sequences(if a < was.size { was[a].sequences[..] } else { [] }, act.sequences)
  }
}

proof fn showing_a_cut_plays_it(then: Film, now: Film) {
  require shows_cut(now, kept_acts(then.acts))
  claim plays_the_same(then, now)

  prove id_at(then, :act(now.acts.size)) is none
  prove every a, act in now.acts {
    extends_sequences(
      if a < then.acts.size { then.acts[a].sequences[..] } else { [] },
      act.sequences,
    )
  } by {
    spec was = if a < then.acts.size { then.acts[a].sequences[..] } else { [] }
    prove id_at(then, :sequence(a, act.sequences.size)) is none
    prove every q, sequence in act.sequences {
      extends_scenes(if q < was.size { was[q].scenes[..] } else { [] }, sequence.scenes)
    } by {
      prove id_at(then, :scene(a, q, sequence.scenes.size)) is none
      prove every s, scene in sequence.scenes {
        found_at(now, :scene(a, q, s)) == film.Part.scene(scene)
      }
    }
  }

  acts_play_the_same(then.acts, now.acts)
}

proof fn acts_play_the_same(was: [Act], now: [Act]) {
  require extends_acts(was, now)
  claim plays(scenes_of(now)) == plays(scenes_of(was))

  if now.is_empty() { return }
  spec last = now.size - 1
  acts_play_the_same(was[..min(was.size, last)], now[..last])
  sequences_play_the_same(
    if last < was.size { was[last].sequences[..] } else { [] },
    now[last].sequences,
  )
  prove scenes_of(now) == scenes_of(now[..last]) + scenes_in(now[last].sequences)
  if last < was.size {
    prove scenes_of(was) == scenes_of(was[..last]) + scenes_in(was[last].sequences)
  }
}

proof fn sequences_play_the_same(was: [Sequence], now: [Sequence]) {
  require extends_sequences(was, now)
  claim plays(scenes_in(now)) == plays(scenes_in(was))

  if now.is_empty() { return }
  spec last = now.size - 1
  sequences_play_the_same(was[..min(was.size, last)], now[..last])
  scenes_play_the_same(if last < was.size { was[last].scenes[..] } else { [] }, now[last].scenes)
  prove scenes_in(now) == scenes_in(now[..last]) + now[last].scenes
  if last < was.size {
    prove scenes_in(was) == scenes_in(was[..last]) + was[last].scenes
  }
}

proof fn scenes_play_the_same(was: [Scene], now: [Scene]) {
  require extends_scenes(was, now)
  claim plays(now) == plays(was)

  if now.is_empty() { return }
  spec last = now.size - 1
  scenes_play_the_same(was[..min(was.size, last)], now[..last])
}
