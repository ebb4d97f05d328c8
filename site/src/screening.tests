// Compares the page with a viewer who simply watches the film from the start.
import test_tabs { css, open_blank_tab, open_tab }
import ./reading { end_time, starts }
import ./rules/film { Act, Film, Sequence }
import ./rules/saving
import ./rules/scene { Fact, Scene }
import ./rules/timecode

with test_tabs

// There are only three facts, so that scenes often share them.
type FactBits = Int where 0 <= it < 8
type Opening = nothing | sequence | act
data Shot { opens: Opening, length: u8, is_lifted: Bool, reveals: FactBits, needs: FactBits }
type Shots = List<Shot> where it.size <= 10

fn facts_in(bits: FactBits) -> List<Fact> {
  [1, 2, 4].filter(bit => (bits & bit) != 0).map(bit => "fact {bit}")
}

fn assembled(shots: [Shot]) -> Film {
  var acts: List<Act> = [Act { id: -1, sequences: [Sequence { id: -2 }] }]
  for id, shot in shots {
    if shot.opens == :act { acts.push(Act { id: 100 + id }) }
    edit sequences = acts[acts.size - 1].sequences
    if shot.opens != :nothing { sequences.push(Sequence { id: 200 + id }) }
    sequences[sequences.size - 1].scenes.push(Scene {
      id,
      length: shot.length,
      is_lifted: shot.is_lifted,
      reveals: facts_in(shot.reveals),
      relies_on: facts_in(shot.needs),
    })
  }

  Film { title: "Rushes", slot: 600, acts }
}

test "the notes and times are those that a first-time viewer would give" (shots: Shots) {
  set_time_limit(120s)
  tab = open_blank_tab()
  tab.store(:local, "film", saving.write(assembled(shots)))
  tab.visit("/")

  shown_starts = starts(tab)
  var known = 0, clock = 0
  for id, shot in shots {
    puzzles = if shot.is_lifted { 0 } else { shot.needs & ~known }
    expect tab.texts(css("#line-{id} .untold b")) == facts_in(puzzles)
    expect shown_starts[id] == if shot.is_lifted { "lifted" } else { timecode.write(clock) }
    if not shot.is_lifted {
      known |= shot.reveals
      clock += shot.length
    }
  }

  expect end_time(tab) == timecode.write(clock)
}

test "clicking and typing at random breaks nothing" {
  set_time_limit(120s)
  open_tab("/").run_random_steps(60)
}
