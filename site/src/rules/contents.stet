// The outline laid flat, as the lines of a book's contents.
import ./film { Film, Level, Part, Place }
import ./meaning { found_at, id_of, is_above }
import ./positions { count_in, count_in_acts, count_in_sequences, position }
import ./scene { Scene, running_time, start_time }

pub data Line {
  key id: Int,
  place: Place,
  title: Text,
  // Acts and sequences are each numbered through the whole film, as parts and chapters are.
  number: Int = 0,
  // The line stands for the film's scenes in first..end.
  first: Size,
  end: Size,
}

pub fn Line.level(self) -> Level { @place.level() }

pub fn Line.name(self) -> Text { @level().name_for(@title) }

pub fn Line.name_with_count(self) -> Text {
  if @level() == :scene or @first == @end { return "“{@name()}”" }
  "“{@name()}” with its {(@end - @first).with_noun("scene", "scenes")}"
}

pub fn Line.start(self, scenes: [Scene]) -> Int { start_time(scenes, @first) }
pub fn Line.length(self, scenes: [Scene]) -> Int { running_time(scenes[@first..@end]) }

// An act or a sequence counts as lifted once all of its scenes are.
pub fn Line.is_lifted(self, scenes: [Scene]) -> Bool {
  @first < @end and scenes[@first..@end].all(scene => scene.is_lifted)
}

spec fn title_of(part: Part) -> Text {
  match part {
    :act(act) => act.title
    :sequence(sequence) => sequence.title
    :scene(only) => only.title
  }
}

// The line has the id and the title of the part at its place, and spans just that part's scenes.
pub spec fn is_true_to(film: Film, line: Line) -> Bool {
  found_at(film, line.place) is some(part)
    and line.id == id_of(part)
    and line.title == title_of(part)
    and line.first == position(film, line.place)
    and line.end == line.first + count_in(part)
}

spec fn is_in_order(all: [Line]) -> Bool {
  every later in 0..all.size {
    every earlier in 0..later { is_above(all[earlier].place, all[later].place) }
  }
}

spec fn lists_all_above(film: Film, all: [Line], next: Place) -> Bool {
  (every line in all { is_above(line.place, next) }) and every place: Place {
    if found_at(film, place) is not none and is_above(place, next) {
      all.any(line => line.place == place)
    }
  }
}

// The scenes' own lines are at the same positions among themselves as the scenes are.
spec fn counts_off(all: [Line], scene_count: Int) -> Bool {
  own = all.filter(line => line.place is :scene(_, _, _))
  own.size == scene_count and every at, line in own { line.first == at }
}

pub fn scene_lines(all: [Line]) -> List<Line> {
  claim result == all.filter(line => line.place is :scene(_, _, _))

  all.filter(line => line.level() == :scene)
}

pub fn lines(film: Film) -> List<Line> {
  claim every line in result { is_true_to(film, line) }
  claim is_in_order(result)
  claim every place: Place {
    if found_at(film, place) is not none { result.any(line => line.place == place) }
  }

  claim counts_off(result, count_in_acts(film.acts))

  var all = List<Line>(), first = 0, chapter = 0
  for a, act in film.acts {
    invariant first == count_in_acts(film.acts[..a])
    invariant every line in all { is_true_to(film, line) }
    invariant is_in_order(all) and lists_all_above(film, all, :act(a)) and counts_off(all, first)

    all.push(Line {
      id: act.id,
      place: :act(a),
      title: act.title,
      number: a + 1,
      first,
      end: first + act.scenes().size,
    })

    for q, sequence in act.sequences {
      invariant first == count_in_acts(film.acts[..a]) + count_in_sequences(act.sequences[..q])
      invariant every line in all { is_true_to(film, line) }
      invariant is_in_order(all)
        and lists_all_above(film, all, :sequence(a, q))
        and counts_off(all, first)

      chapter += 1
      end = first + sequence.scenes.size
      all.push(Line {
        id: sequence.id,
        place: :sequence(a, q),
        title: sequence.title,
        number: chapter,
        first,
        end,
      })

      for s, scene in sequence.scenes {
        invariant is_in_order(all)
          and lists_all_above(film, all, :scene(a, q, s))
          and counts_off(all, first)

        all.push(Line {
          id: scene.id,
          place: :scene(a, q, s),
          title: scene.title,
          first,
          end: first + 1,
        })

        first += 1
      }
    }
  }

  all
}
