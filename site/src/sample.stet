// Films to start from. The page opens with one that's made up, and is twelve minutes too long.
import ./rules/film { Act, Film, Sequence }
import ./rules/saving
import ./rules/scene { Fact, Scene }
import ./rules/timecode

const television_hour = 52 * 60

const cracked = "the town’s bell is cracked"
const father = "their father cast the old bell"
const easter = "the new bell must ring by Easter"
const rift = "the brothers no longer speak"
const debt = "the foundry is in debt"
const ear = "Col has their father’s ear"
const forks = "Martin sold the tuning forks"
const visits = "Nia visits her uncle in secret"
const flat = "the new bell is out of tune"
const deaf = "Martin is going deaf"
const care = "the forks paid for their father’s care"
const back = "Col has come back"

pub fn blank() -> Film {
  sequence = Sequence { id: 2, scenes: [Scene { id: 3, length: 60 }] }
  Film { title: "", slot: television_hour, acts: [Act { id: 1, sequences: [sequence] }] }
}

pub fn harrow_and_sons() -> Film {
  Film {
    title: "Harrow & Sons",
    slot: television_hour,
    acts: [
      Act { id: 100, title: "The Crack", sequences: first_act() },
      Act { id: 200, title: "The Mold", sequences: second_act() },
      Act { id: 300, title: "The Note", sequences: third_act() },
    ],
  }
}

fn first_act() -> List<Sequence> {
  [
    Sequence {
      id: 110,
      title: "A Silent Tower",
      scenes: [
        shot(111, "Sunday, and no bell", "2:10", reveals: [cracked]),
        shot(112, "Up the ladder with the verger", "3:05", reveals: [father], needs: [cracked]),
        shot(113, "The parish votes", "2:45", reveals: [easter], needs: [cracked]),
      ],
    },
    Sequence {
      id: 120,
      title: "The Foundry",
      scenes: [
        shot(121, "Martin opens the yard", "2:30", needs: [father]),
        Scene { ..shot(122, "A name painted out", "1:50", reveals: [rift]), is_lifted: true },
        shot(123, "Two Christmas dinners", "2:20", needs: [rift]),
        shot(124, "Nia does the books", "2:55", reveals: [debt]),
      ],
    },
  ]
}

fn second_act() -> List<Sequence> {
  [
    Sequence {
      id: 210,
      title: "The Other Brother",
      scenes: [
        shot(211, "Col tunes a school piano", "3:15", reveals: [ear]),
        shot(212, "Col’s side of it", "4:10", reveals: [rift, forks]),
        shot(213, "The long way home", "2:05", reveals: [visits], needs: [rift]),
      ],
    },
    Sequence {
      id: 220,
      title: "Loam and Horsehair",
      scenes: [
        shot(221, "Building the core", "3:40", needs: [easter]),
        shot(222, "A short history of bronze", "3:30"),
        shot(223, "The bank says no", "2:15", needs: [debt]),
      ],
    },
    Sequence {
      id: 230,
      title: "The Pour",
      scenes: [
        shot(231, "Eleven hundred degrees", "3:50", needs: [easter]),
        shot(232, "The first strike", "2:35", reveals: [flat]),
        shot(233, "Martin calls it perfect", "1:25", needs: [flat, deaf]),
        shot(234, "The hearing test", "2:50", reveals: [deaf]),
      ],
    },
  ]
}

fn third_act() -> List<Sequence> {
  [
    Sequence {
      id: 310,
      title: "What the Forks Paid For",
      scenes: [
        shot(311, "A shoebox of receipts", "3:00", reveals: [care], needs: [forks]),
        shot(312, "Nia tells Col", "3:20", needs: [care, visits]),
      ],
    },
    Sequence {
      id: 320,
      title: "Holy Week",
      scenes: [
        shot(321, "Col at the gate", "1:40", reveals: [back], needs: [rift]),
        shot(322, "Tuning through the night", "4:25", needs: [back, ear, flat]),
      ],
    },
    Sequence {
      id: 330,
      title: "Easter",
      scenes: [
        shot(331, "The bell goes through town", "2:10", needs: [easter]),
        shot(332, "A hand on the bronze", "2:50", needs: [deaf, father]),
        shot(333, "Credits, and a pot of paint", "1:15", needs: [back]),
      ],
    },
  ]
}

fn shot(
  id: Int,
  title: Str,
  length: Str,
  reveals: List<Fact> = [],
  needs: List<Fact> = [],
) -> Scene {
  seconds = timecode.parse(length) else panic("the sample's lengths are all times")
  Scene { id, title, length: seconds, reveals, relies_on: needs }
}

test "twelve minutes have to come out" {
  sample = harrow_and_sons()
  expect scene.running_time(sample.scenes()) - sample.slot == 12 * 60
}

test "the films to start from are sound, as one that's opened has to be" {
  start = each(blank(), harrow_and_sons())
  expect saving.parse(saving.write(start)) == start
}
