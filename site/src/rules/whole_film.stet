// The rules on notes and times, carried from the flat list of scenes back to the outline itself.
// Each lemma makes the calls that the page makes for one of the film's lines.
import ./audience
import ./contents { Line }
import ./film { Act, Film, Part, Place, Sequence }
import ./fitting
import ./lifting
import ./meaning { found_at, has_distinct_ids, is_above, is_told_above }
import ./positions { count_in, count_in_acts, count_in_sequences, lays_flat, position }
import ./remedies
import ./scene { Fact, Scene, time_in_cut }
import ./timecode { Seconds }

pub proof fn notes_follow_the_outline(film: Film, line: Line, fact: Fact) {
  require contents.lines(film).has(line)
  claim audience.knows(film.scenes(), line.first, fact) == is_told_above(film, line.place, fact)
  claim if found_at(film, line.place) is some(:scene(own)) {
    audience.notes(film.scenes(), line.first).any(note => note.fact == fact)
      == (not own.is_lifted
        and own.relies_on.has(fact)
        and not is_told_above(film, line.place, fact))
  }

  each_position_has_a_scene(film)
  prove every place: Place {
    if found_at(film, place) is some(:scene(_)) {
      is_above(place, line.place) == (position(film, place) < line.first)
    }
  } by {
    positions.follow_the_outline(film, place, line.place)
  }
}

pub proof fn each_position_has_a_scene(film: Film) {
  require contents.lines(film) returns _
  claim every at in 0..count_in_acts(film.acts) {
    any place: Place {
      found_at(film, place) is some(:scene(_)) and position(film, place) == at
    }
  }

  spec own_lines = contents.scene_lines(contents.lines(film))
  prove every at in 0..count_in_acts(film.acts) {
    found_at(film, own_lines[at].place) is some(:scene(_))
      and position(film, own_lines[at].place) == at
  }
}

// A link's warning names just the facts that its scene has notes for once the link has been used.
pub proof fn a_warning_comes_true(
  film: Film,
  from: Line,
  supplier: Scene,
  at: Line,
  noted: Scene,
  fact: Fact,
) {
  require has_distinct_ids(film) and from.place != at.place
  require contents.lines(film).has(from) and found_at(film, from.place) == Part.scene(supplier)
  require contents.lines(film).has(at) and found_at(film, at.place) == Part.scene(noted)
  claim remedies.would_lack(film.scenes(), from.first, at.first).has(fact)
    == remedies.has_note(remedies.after_tell_first(film, supplier, noted), supplier.id, fact)

  remedies.what_the_supplier_lacks(film, supplier, from.place, noted, at.place, fact)
  positions.follow_the_outline(film, from.place, at.place)
  notes_follow_the_outline(film, from, fact)
  notes_follow_the_outline(film, at, fact)
}

// What the card says beforehand is what the lift then does.
pub proof fn a_lift_costs_what_was_said(film: Film, line: Line) {
  require has_distinct_ids(film) and contents.lines(film).has(line)
  require lifting.has_lifts_left(film, 1)

  spec flat = film.scenes()
  spec lifted = lifting.after_lift(film, line.id)
  spec after = lifted.scenes()
  claim if line.length(flat) returns saved { time_in_cut(after) == time_in_cut(flat) - saved }
  claim if audience.stranded_by_lifting(flat, line.first, line.end) returns named {
    every at in 0..flat.size { named.has(at) == audience.gains_a_note(flat, after, at) }
  }

  time_of_part(film, flat, line.place)
  prove film.place_of(line.id) == line.place
  each_position_has_a_scene(film)
  positions.go_by_outline_alone(film, lifted)
  prove every place: Place {
    if found_at(film, place) is some(:scene(was)) {
      at = position(film, place)
      flat.get(at) == was
        and after.get(at) is some(now)
        and if line.first <= at < line.end { audience.is_lifted_copy(was, now) } else { now == was }
    }
  } by {
    positions.follow_the_outline(film, place, line.place)
  }

  prove audience.lifts_run(flat, after, line.first, line.end)
  lifting_a_run_saves_its_time(flat, after, line.first, line.end)
}

proof fn lifting_a_run_saves_its_time(flat: [Scene], after: [Scene], first: Size, end: Size) {
  require first <= end <= flat.size and audience.lifts_run(flat, after, first, end)
  claim time_in_cut(after) == time_in_cut(flat) - time_in_cut(flat[first..end])

  prove after[..first] == flat[..first] and after[end..] == flat[end..]
  prove time_in_cut(after[first..end]) == 0
  prove after == after[..first] + after[first..end] + after[end..]
  prove flat == flat[..first] + flat[first..end] + flat[end..]
}

spec fn time_in_sequences(sequences: [Sequence]) -> Int {
  sequences.sum(sequence => time_in_cut(sequence.scenes))
}

spec fn time_in_acts(acts: [Act]) -> Int { acts.sum(act => time_in_sequences(act.sequences)) }

spec fn time_in(part: Part) -> Int {
  match part {
    :act(act) => time_in_sequences(act.sequences)
    :sequence(sequence) => time_in_cut(sequence.scenes)
    :scene(only) => if only.is_lifted { 0 } else { only.length }
  }
}

spec fn time_above(film: Film, place: Place) -> Int {
  require found_at(film, place) is not none

  match place {
    :act(a) => time_in_acts(film.acts[..a])
    :sequence(a, q) => time_in_acts(film.acts[..a]) + time_in_sequences(film.acts[a].sequences[..q])
    :scene(a, q, s) => time_in_acts(film.acts[..a])
      + time_in_sequences(film.acts[a].sequences[..q])
      + time_in_cut(film.acts[a].sequences[q].scenes[..s])
  }
}

pub proof fn running_time_follows_the_outline(film: Film) {
  claim scene.running_time(film.scenes()) == time_in_acts(film.acts)

  time_to_act(film, film.scenes(), film.acts.size)
}

pub proof fn times_follow_the_outline(film: Film, line: Line) {
  require contents.lines(film).has(line)
  claim line.first <= line.end <= film.scenes().size
  claim if line.start(film.scenes()) returns start { start == time_above(film, line.place) }
  claim if line.length(film.scenes()) returns length {
    found_at(film, line.place) is some(part) and length == time_in(part)
  }

  time_of_part(film, film.scenes(), line.place)
}

// `line` is a heading that has a Length field, and `redrawn` is its line once a length is taken.
pub proof fn a_heading_shows_its_length(film: Film, line: Line, length: Seconds, redrawn: Line) {
  require has_distinct_ids(film) and contents.lines(film).has(line) and line.level() != :scene
  require line.length(film.scenes()) returns _ and line.length(film.scenes()) > 0
  require fitting.after_set_length(film, line.id, length) returns _

  spec fitted = fitting.after_set_length(film, line.id, length)

  require contents.lines(fitted).has(redrawn) and redrawn.id == line.id

  claim if redrawn.length(fitted.scenes()) returns shown { shown == length }

  times_follow_the_outline(film, line)
  times_follow_the_outline(fitted, redrawn)
  prove film.place_of(line.id) == line.place and redrawn.place == line.place
  time_under_a_heading(film, line.place)
  time_under_a_heading(fitted, line.place)
}

proof fn time_under_a_heading(film: Film, heading: Place) {
  require heading is not :scene(_, _, _)
  claim if found_at(film, heading) is some(part) {
    time_in_cut(fitting.scenes_under(film, heading)) == time_in(part)
  }

  if found_at(film, heading) is some(:act(act)) { time_adds_up(act.sequences) }
}

proof fn time_adds_up(sequences: [Sequence]) {
  claim time_in_cut(sequences.flat_map(sequence => sequence.scenes)) == time_in_sequences(sequences)

  if not sequences.is_empty() { time_adds_up(sequences[..sequences.size - 1]) }
}

proof fn time_of_part(film: Film, flat: [Scene], place: Place) {
  require lays_flat(film, flat) and found_at(film, place) is not none

  spec first = position(film, place)
  claim found_at(film, place) is some(part)
    and 0 <= first <= first + count_in(part) <= flat.size
    and time_in_cut(flat[..first]) == time_above(film, place)
    and time_in_cut(flat[..first + count_in(part)]) == time_above(film, place) + time_in(part)

  match place {
    :act(a) => {
      time_to_act(film, flat, a)
      time_to_act(film, flat, a + 1)
    }
    :sequence(a, q) => {
      time_to_act(film, flat, a)
      time_to_sequence(film, flat, a, q)
      time_to_sequence(film, flat, a, q + 1)
    }
    :scene(a, q, s) => {
      time_to_act(film, flat, a)
      time_to_sequence(film, flat, a, q)
      time_to_scene(film, flat, a, q, s)
      time_to_scene(film, flat, a, q, s + 1)
    }
  }
}

// The `count` scenes from position `first` on add this much to the clock.
spec fn runs_for(flat: [Scene], first: Int, count: Int, time: Int) -> Bool {
  0 <= first <= first + count <= flat.size
    and time_in_cut(flat[..first + count]) == time_in_cut(flat[..first]) + time
}

proof fn time_to_act(film: Film, flat: [Scene], a: Size) {
  require lays_flat(film, flat) and a <= film.acts.size
  claim runs_for(flat, 0, count_in_acts(film.acts[..a]), time_in_acts(film.acts[..a]))

  if a > 0 {
    time_to_act(film, flat, a - 1)
    time_to_sequence(film, flat, a - 1, film.acts[a - 1].sequences.size)
  }
}

proof fn time_to_sequence(film: Film, flat: [Scene], a: Size, q: Size) {
  require lays_flat(film, flat) and a < film.acts.size and q <= film.acts[a].sequences.size

  spec passed = film.acts[a].sequences[..q]
  claim runs_for(
    flat,
    position(film, :act(a)),
    count_in_sequences(passed),
    time_in_sequences(passed),
  )

  if q > 0 {
    time_to_sequence(film, flat, a, q - 1)
    time_to_scene(film, flat, a, q - 1, film.acts[a].sequences[q - 1].scenes.size)
  }
}

proof fn time_to_scene(film: Film, flat: [Scene], a: Size, q: Size, s: Size) {
  require lays_flat(film, flat) and found_at(film, :sequence(a, q)) is not none
  require s <= film.acts[a].sequences[q].scenes.size
    and position(film, :sequence(a, q)) <= flat.size

  spec passed = film.acts[a].sequences[q].scenes[..s]
  claim runs_for(flat, position(film, :sequence(a, q)), s, time_in_cut(passed))

  if s > 0 {
    time_to_scene(film, flat, a, q, s - 1)
    prove flat.get(position(film, :scene(a, q, s - 1))) == passed[s - 1]
  }
}
