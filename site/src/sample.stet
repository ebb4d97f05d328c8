// Films to start from. The page opens with one that's made up, and is twelve minutes too long.
import ./rules/film { Act, Film, Sequence }
import ./rules/saving
import ./rules/scene { Fact, Scene, running_time }
import ./rules/timecode

const television_hour = 52 * 60

const crack = "the town’s bell is cracked"
const father = "their father cast the old bell"
const easter = "the new bell must ring by Easter"
const rift = "the brothers no longer speak"
const debt = "the foundry is in debt"
const ear = "Col has their father’s ear"
const forks = "Martin sold the tuning forks"
const visits = "Nia visits her uncle in secret"
const flat = "the new bell is out of tune"
const deaf = "Martin is going deaf"
const care = "the forks paid for their father’s care"
const back = "Col has come back"

pub fn blank() -> Film {
  sequence = Sequence { id: 2, scenes: [Scene { id: 3, length: 60 }] }
  Film { title: "", slot: television_hour, acts: [Act { id: 1, sequences: [sequence] }] }
}

pub fn harrow_and_sons() -> Film {
  Film {
    title: "Harrow & Sons",
    slot: television_hour,
    acts: [
      Act { id: 100, title: "The Crack", sequences: first_act() },
      Act { id: 200, title: "The Mold", sequences: second_act() },
      Act { id: 300, title: "The Note", sequences: third_act() },
    ],
  }
}

fn first_act() -> List<Sequence> {
  [
    Sequence {
      id: 110,
      title: "A Silent Tower",
      scenes: [
        scene(111, "Sunday, and no bell", "2:10", reveals: [crack]),
        scene(112, "Up the ladder with the verger", "3:05", reveals: [father], relies_on: [crack]),
        scene(113, "The parish votes", "2:45", reveals: [easter], relies_on: [crack]),
      ],
    },
    Sequence {
      id: 120,
      title: "The Foundry",
      scenes: [
        scene(121, "Martin opens the yard", "2:30", relies_on: [father]),
        Scene { ..scene(122, "A name painted out", "1:50", reveals: [rift]), is_lifted: true },
        scene(123, "Two Christmas dinners", "2:20", relies_on: [rift]),
        scene(124, "Nia does the books", "2:55", reveals: [debt]),
      ],
    },
  ]
}

fn second_act() -> List<Sequence> {
  [
    Sequence {
      id: 210,
      title: "The Other Brother",
      scenes: [
        scene(211, "Col tunes a school piano", "3:15", reveals: [ear]),
        scene(212, "Col’s side of it", "4:10", reveals: [rift, forks]),
        scene(213, "The long way home", "2:05", reveals: [visits], relies_on: [rift]),
      ],
    },
    Sequence {
      id: 220,
      title: "Loam and Horsehair",
      scenes: [
        scene(221, "Building the core", "3:40", relies_on: [easter]),
        scene(222, "A short history of bronze", "3:30"),
        scene(223, "The bank says no", "2:15", relies_on: [debt]),
      ],
    },
    Sequence {
      id: 230,
      title: "The Pour",
      scenes: [
        scene(231, "Eleven hundred degrees", "3:50", relies_on: [easter]),
        scene(232, "The first strike", "2:35", reveals: [flat]),
        scene(233, "Martin calls it perfect", "1:25", relies_on: [flat, deaf]),
        scene(234, "The hearing test", "2:50", reveals: [deaf]),
      ],
    },
  ]
}

fn third_act() -> List<Sequence> {
  [
    Sequence {
      id: 310,
      title: "What the Forks Paid For",
      scenes: [
        scene(311, "A shoebox of receipts", "3:00", reveals: [care], relies_on: [forks]),
        scene(312, "Nia tells Col", "3:20", relies_on: [care, visits]),
      ],
    },
    Sequence {
      id: 320,
      title: "Holy Week",
      scenes: [
        scene(321, "Col at the gate", "1:40", reveals: [back], relies_on: [rift]),
        scene(322, "Tuning through the night", "4:25", relies_on: [back, ear, flat]),
      ],
    },
    Sequence {
      id: 330,
      title: "Easter",
      scenes: [
        scene(331, "The bell goes through town", "2:10", relies_on: [easter]),
        scene(332, "A hand on the bronze", "2:50", relies_on: [deaf, father]),
        scene(333, "Credits, and a pot of paint", "1:15", relies_on: [back]),
      ],
    },
  ]
}

fn scene(
  id: Int,
  title: Str,
  length: Str,
  reveals: List<Fact> = [],
  relies_on: List<Fact> = [],
) -> Scene {
  seconds = timecode.parse(length) else panic("the sample's lengths are all times")
  Scene { id, title, length: seconds, reveals, relies_on }
}

test "twelve minutes have to come out" {
  sample = harrow_and_sons()
  expect running_time(sample.scenes()) - sample.slot == 12 * 60
}

test "the films to start from are sound, as one that's opened has to be" {
  start = each(blank(), harrow_and_sons())
  expect saving.parse(saving.write(start)) == start
}
