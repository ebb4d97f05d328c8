// The outline. Acts own their sequences and sequences own their scenes, so nothing can be moved
// without what's inside it.
import json { Json }
import ./cut { Cut }
import ./meaning { found_at, id_at, is_above, written_at }
import ./positions { count_in_sequences, lays_flat }
import ./scene { Fact, Scene }
import ./timecode { Seconds }

pub data Sequence { key id: Int, title: Text = "", scenes: List<Scene> = [] }
pub data Act { key id: Int, title: Text = "", sequences: List<Sequence> = [] }

// What a part has that's the same in every cut.
pub data Words {
  key id: Int,
  level: Level,
  title: Text,
  reveals: List<Fact> = [],
  relies_on: List<Fact> = [],
}

pub data Film {
  title: Text,
  // The length that the film has to come down to.
  slot: Seconds,
  // What's on the paper.
  acts: List<Act>,
  // The cuts that have been kept, oldest first.
  cuts: List<Cut> = [],
  // The parts that a kept cut has, and the paper no longer does.
  deleted: List<Words> = [],
}

pub Film is Json { is_saved = true }

pub table Level | with_article: Str {
  act           | "an act"
  sequence      | "a sequence"
  scene         | "a scene"
}

pub fn Level.untitled(self) -> Text { "Untitled {@name}" }

// What a part of this level is called on the page.
pub fn Level.name_for(self, title: Str) -> Text {
  if title.is_blank() { @untitled() } else { title }
}

pub type Part = act(Act) | sequence(Sequence) | scene(Scene)

// Where a part is, by its index at each level from the act down.
pub type Place = act(Size) | sequence(Size, Size) | scene(Size, Size, Size)

pub fn Part.level(self) -> Level {
  match self {
    :act(_) => :act
    :sequence(_) => :sequence
    :scene(_) => :scene
  }
}

pub fn Part.id(self) -> Int {
  match self {
    :act(act) => act.id
    :sequence(sequence) => sequence.id
    :scene(only) => only.id
  }
}

pub fn Place.level(self) -> Level {
  match self {
    :act(_) => :act
    :sequence(_, _) => :sequence
    :scene(_, _, _) => :scene
  }
}

// Whether the other place is this one, or lies inside it.
pub fn Place.contains(self, other: Place) -> Bool {
  self == other or (other.parent() is some(parent) and @contains(parent))
}

// Whether this place's line is above the other's. A heading is above all that's inside it.
pub fn Place.is_before(self, other: Place) -> Bool {
  claim result == is_above(self, other)

  @indexes() < other.indexes()
}

fn Place.indexes(self) -> (Int, Int, Int) {
  match self {
    :act(a) => (a, -1, -1)
    :sequence(a, q) => (a, q, -1)
    :scene(a, q, s) => (a, q, s)
  }
}

fn Place.parent(self) -> Place? {
  match self {
    :act(_) => none
    :sequence(a, _) => Place.act(a)
    :scene(a, q, _) => Place.sequence(a, q)
  }
}

pub fn Film.name(self) -> Text {
  if @title.is_blank() { "Untitled film" } else { @title }
}

// Every scene in order, including those that are lifted.
pub fn Film.scenes(self) -> List<Scene> {
  claim lays_flat(self, result)

  @acts.flat_map(act => act.scenes())
}

pub fn Act.scenes(self) -> List<Scene> {
  claim result.size == count_in_sequences(@sequences)
  claim every q, sequence in @sequences {
    every s, found in sequence.scenes {
      result.get(count_in_sequences(@sequences[..q]) + s) == found
    }
  }

  @sequences.flat_map(sequence => sequence.scenes)
}

// Puts `changed(scene)` in the place of every scene on the paper.
pub fn Film.change_each_scene(edit self, changed: pure fn(Scene) -> Scene) {
  claim every place: Place {
    if found_at(old self, place) is some(:scene(was)) {
      found_at(self, place) == Part.scene(changed(was))
    } else {
      written_at(self, place) == written_at(old self, place)
    }
  }

  @acts = @acts.map(act => Act {
    ..act,
    sequences: act.sequences.map(sequence => Sequence {
      ..sequence,
      scenes: sequence.scenes.map(changed),
    }),
  })
}

pub fn Film.has(self, place: Place) -> Bool {
  match place {
    :act(a) => a < @acts.size
    :sequence(a, q) => a < @acts.size and q < @acts[a].sequences.size
    :scene(a, q, s) =>
      a < @acts.size and q < @acts[a].sequences.size and s < @acts[a].sequences[q].scenes.size
  }
}

// A part can be put wherever there is one, and also after the last.
pub fn Film.has_room_at(self, place: Place) -> Bool {
  match place {
    :act(a) => a <= @acts.size
    :sequence(a, q) => @has(:act(a)) and q <= @acts[a].sequences.size
    :scene(a, q, s) => @has(:sequence(a, q)) and s <= @acts[a].sequences[q].scenes.size
  }
}

pub fn Film.part_at(self, place: Place) -> Part {
  require @has(place)

  match place {
    :act(a) => :act(@acts[a])
    :sequence(a, q) => :sequence(@acts[a].sequences[q])
    :scene(a, q, s) => :scene(@acts[a].sequences[q].scenes[s])
  }
}

// A part's place changes as things move, but its id doesn't. So an edit names its part by id.
pub fn Film.place_of(self, id: Int) -> Place? {
  claim match result {
    some(first) => id_at(self, first) == id and every place: Place {
      if is_above(place, first) { id_at(self, place) != id }
    }
    none => every place: Place { id_at(self, place) != id }
  }

  for a, act in @acts {
    invariant every passed in @acts[..a] { not is_in_act(id, passed) }

    if act.id == id { return Place.act(a) }
    for q, sequence in act.sequences {
      if sequence.id == id { return Place.sequence(a, q) }
      for s, scene in sequence.scenes {
        if scene.id == id { return Place.scene(a, q, s) }
      }
    }
  }

  none
}

spec fn is_in_act(id: Int, act: Act) -> Bool {
  act.id == id or any sequence in act.sequences { is_in_sequence(id, sequence) }
}

spec fn is_in_sequence(id: Int, sequence: Sequence) -> Bool {
  sequence.id == id or any scene in sequence.scenes { scene.id == id }
}

pub fn Film.remove(edit self, place: Place) {
  require @has(place)

  match place {
    :act(a) => _ = @acts.remove(a)
    :sequence(a, q) => _ = @acts[a].sequences.remove(q)
    :scene(a, q, s) => _ = @acts[a].sequences[q].scenes.remove(s)
  }
}

pub fn Film.insert(edit self, place: Place, take part: Part) {
  require @has_room_at(place) and part.level() == place.level()

  match (place, part) {
    (:act(a), :act(act)) => @acts.insert(a, act)
    (:sequence(a, q), :sequence(sequence)) => @acts[a].sequences.insert(q, sequence)
    (:scene(a, q, s), :scene(added)) => @acts[a].sequences[q].scenes.insert(s, added)
    else => panic("the levels were required to match")
  }
}

pub fn Film.without(self, place: Place) -> Film {
  require @has(place)

  var rest = self
  rest.remove(place)
  rest
}
