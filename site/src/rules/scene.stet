// A scene, and how long a run of scenes plays.
import ./timecode { Seconds }

// Something that viewers can be told, such as "the brothers no longer speak".
pub type Fact = Text

pub spec fn has_no_repeats(facts: [Fact]) -> Bool {
  every later in 0..facts.size {
    every earlier in 0..later { facts[earlier] != facts[later] }
  }
}

pub fn once_each(facts: [Fact]) -> List<Fact> {
  claim has_no_repeats(result)
  claim every fact: Fact { result.has(fact) == facts.has(fact) }
  claim if has_no_repeats(facts) { result == facts }

  var kept = List<Fact>()
  for fact in facts { kept.push_unique(fact) }

  kept
}

pub data Scene {
  key id: Int,
  title: Text = "",
  length: Seconds = 0,
  reveals: List<Fact> = [],
  relies_on: List<Fact> = [],
  // A lifted scene is out of the cut, but keeps its place in the outline.
  is_lifted: Bool = false,
  // Scenes that were lifted together share a number, and a later lift has a higher one.
  lift_number: Size = 0,
} where is_lifted or lift_number == 0

// How long the scenes that are still in the cut last.
pub spec fn time_in_cut(scenes: [Scene]) -> Int {
  scenes.filter(scene => not scene.is_lifted).sum(scene => scene.length)
}

pub fn running_time(scenes: [Scene]) -> Int {
  claim result == time_in_cut(scenes)

  scenes.sum(scene => if scene.is_lifted { 0 } else { scene.length })
}

pub fn lifted_time(scenes: [Scene]) -> Int {
  // No second goes uncounted or is counted twice.
  claim result + time_in_cut(scenes) == scenes.sum(scene => scene.length)

  scenes.sum(scene => if scene.is_lifted { scene.length } else { 0 })
}

// When the scene at this position starts, or would start if it were restored.
pub fn start_time(scenes: [Scene], at: Size) -> Int {
  require at <= scenes.size
  claim result == time_in_cut(scenes[..at])

  running_time(scenes[..at])
}
