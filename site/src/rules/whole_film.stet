// The rules on notes and times, carried from the flat list of scenes back to the outline itself.
// Each lemma makes the calls that the page makes for one of the film's lines.
import ./audience
import ./contents { Line }
import ./film { Act, Film, Part, Place, Sequence }
import ./meaning { found_at, is_above }
import ./positions { count_in, count_in_acts, count_in_sequences, lays_flat, position }
import ./scene { Fact, Scene, time_in_cut }

spec fn is_told_above(film: Film, place: Place, fact: Fact) -> Bool {
  any earlier: Place {
    is_above(earlier, place)
      and found_at(film, earlier) is some(:scene(teller))
      and not teller.is_lifted
      and teller.reveals.has(fact)
  }
}

pub proof fn notes_follow_the_outline(film: Film, line: Line, fact: Fact) {
  require contents.lines(film).has(line)
  claim audience.knows(film.scenes(), line.first, fact) == is_told_above(film, line.place, fact)
  claim if found_at(film, line.place) is some(:scene(own)) {
    audience.notes(film.scenes(), line.first).any(note => note.fact == fact)
      == (not own.is_lifted
        and own.relies_on.has(fact)
        and not is_told_above(film, line.place, fact))
  }

  spec own_lines = contents.scene_lines(contents.lines(film))
  prove every at, listed in film.scenes() {
    found_at(film, own_lines[at].place) == Part.scene(listed)
      and position(film, own_lines[at].place) == at
  }

  prove every place: Place {
    if found_at(film, place) is some(:scene(_)) {
      is_above(place, line.place) == (position(film, place) < line.first)
    }
  } by {
    positions.follow_the_outline(film, place, line.place)
  }
}

spec fn time_in_sequences(sequences: [Sequence]) -> Int {
  sequences.sum(sequence => time_in_cut(sequence.scenes))
}

spec fn time_in_acts(acts: [Act]) -> Int { acts.sum(act => time_in_sequences(act.sequences)) }

spec fn time_in(part: Part) -> Int {
  match part {
    :act(act) => time_in_sequences(act.sequences)
    :sequence(sequence) => time_in_cut(sequence.scenes)
    :scene(only) => if only.is_lifted { 0 } else { only.length }
  }
}

spec fn time_above(film: Film, place: Place) -> Int {
  require found_at(film, place) is not none

  match place {
    :act(a) => time_in_acts(film.acts[..a])
    :sequence(a, q) => time_in_acts(film.acts[..a]) + time_in_sequences(film.acts[a].sequences[..q])
    :scene(a, q, s) => time_in_acts(film.acts[..a])
      + time_in_sequences(film.acts[a].sequences[..q])
      + time_in_cut(film.acts[a].sequences[q].scenes[..s])
  }
}

pub proof fn running_time_follows_the_outline(film: Film) {
  claim scene.running_time(film.scenes()) == time_in_acts(film.acts)

  time_to_act(film, film.scenes(), film.acts.size)
}

pub proof fn times_follow_the_outline(film: Film, line: Line) {
  require contents.lines(film).has(line)
  claim line.first <= line.end <= film.scenes().size
  claim if line.start(film.scenes()) returns start { start == time_above(film, line.place) }
  claim if line.length(film.scenes()) returns length {
    found_at(film, line.place) is some(part) and length == time_in(part)
  }

  time_of_part(film, film.scenes(), line.place)
}

proof fn time_of_part(film: Film, flat: [Scene], place: Place) {
  require lays_flat(film, flat) and found_at(film, place) is not none

  spec first = position(film, place)
  claim found_at(film, place) is some(part)
    and 0 <= first <= first + count_in(part) <= flat.size
    and time_in_cut(flat[..first]) == time_above(film, place)
    and time_in_cut(flat[..first + count_in(part)]) == time_above(film, place) + time_in(part)

  match place {
    :act(a) => {
      time_to_act(film, flat, a)
      time_to_act(film, flat, a + 1)
    }
    :sequence(a, q) => {
      time_to_act(film, flat, a)
      time_to_sequence(film, flat, a, q)
      time_to_sequence(film, flat, a, q + 1)
    }
    :scene(a, q, s) => {
      time_to_act(film, flat, a)
      time_to_sequence(film, flat, a, q)
      time_to_scene(film, flat, a, q, s)
      time_to_scene(film, flat, a, q, s + 1)
    }
  }
}

// The `count` scenes from position `first` on add this much to the clock.
spec fn runs_for(flat: [Scene], first: Int, count: Int, time: Int) -> Bool {
  0 <= first <= first + count <= flat.size
    and time_in_cut(flat[..first + count]) == time_in_cut(flat[..first]) + time
}

proof fn time_to_act(film: Film, flat: [Scene], a: Size) {
  require lays_flat(film, flat) and a <= film.acts.size
  claim runs_for(flat, 0, count_in_acts(film.acts[..a]), time_in_acts(film.acts[..a]))

  if a > 0 {
    time_to_act(film, flat, a - 1)
    time_to_sequence(film, flat, a - 1, film.acts[a - 1].sequences.size)
  }
}

proof fn time_to_sequence(film: Film, flat: [Scene], a: Size, q: Size) {
  require lays_flat(film, flat) and a < film.acts.size and q <= film.acts[a].sequences.size

  spec passed = film.acts[a].sequences[..q]
  claim runs_for(
    flat,
    position(film, :act(a)),
    count_in_sequences(passed),
    time_in_sequences(passed),
  )

  if q > 0 {
    time_to_sequence(film, flat, a, q - 1)
    time_to_scene(film, flat, a, q - 1, film.acts[a].sequences[q - 1].scenes.size)
  }
}

proof fn time_to_scene(film: Film, flat: [Scene], a: Size, q: Size, s: Size) {
  require lays_flat(film, flat) and found_at(film, :sequence(a, q)) is not none
  require s <= film.acts[a].sequences[q].scenes.size
    and position(film, :sequence(a, q)) <= flat.size

  spec passed = film.acts[a].sequences[q].scenes[..s]
  claim runs_for(flat, position(film, :sequence(a, q)), s, time_in_cut(passed))

  if s > 0 {
    time_to_scene(film, flat, a, q, s - 1)
    prove found_at(film, :scene(a, q, s - 1)) == Part.scene(passed[s - 1])
    prove flat.get(position(film, :scene(a, q, s - 1))) == passed[s - 1]
  }
}
