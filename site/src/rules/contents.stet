// The outline laid flat, as the lines of a book's contents.
import ./film { Film, Level, Place }
import ./scene { Scene, running_time, start_time }

pub data Line {
  key id: Int,
  place: Place,
  title: Text,
  // Acts and sequences are each numbered through the whole film, as parts and chapters are.
  number: Int = 0,
  // The line stands for the film's scenes in first..end.
  first: Size,
  end: Size,
}

pub fn Line.level(self) -> Level { @place.level() }

pub fn Line.name(self) -> Text {
  if @title.is_blank() { "Untitled {@level().name}" } else { @title }
}

pub fn Line.name_with_count(self) -> Text {
  if @level() == :scene or @first == @end { return "“{@name()}”" }
  "“{@name()}” with its {(@end - @first).with_noun("scene", "scenes")}"
}

pub fn Line.start(self, scenes: [Scene]) -> Int { start_time(scenes, @first) }
pub fn Line.length(self, scenes: [Scene]) -> Int { running_time(scenes[@first..@end]) }

// An act or a sequence counts as lifted once all of its scenes are.
pub fn Line.is_lifted(self, scenes: [Scene]) -> Bool {
  @first < @end and scenes[@first..@end].all(scene => scene.is_lifted)
}

pub fn lines(film: Film) -> List<Line> {
  var all = List<Line>(), first = 0, chapter = 0
  for a, act in film.acts {
    all.push(Line {
      id: act.id,
      place: :act(a),
      title: act.title,
      number: a + 1,
      first,
      end: first + act.scenes().size,
    })

    for q, sequence in act.sequences {
      chapter += 1
      end = first + sequence.scenes.size
      all.push(Line {
        id: sequence.id,
        place: :sequence(a, q),
        title: sequence.title,
        number: chapter,
        first,
        end,
      })

      for s, scene in sequence.scenes {
        all.push(Line {
          id: scene.id,
          place: :scene(a, q, s),
          title: scene.title,
          first,
          end: first + 1,
        })

        first += 1
      }
    }
  }

  all
}
