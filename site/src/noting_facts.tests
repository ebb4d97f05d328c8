import random
import test_tabs { css, open_tab, role }
import ./testing/acting { choose, enter }
import ./testing/opening { open_small_film }
import ./testing/reading { chips, facts_of, notes_beside }
import ./testing/viewer { choose_row }

with test_tabs

test "a new fact has a note until an earlier scene reveals it" {
  tab = open_tab("/")
  choose(tab, 222)
  enter(tab, "Relies on", "In 1961, the tower burned.")
  expect notes_beside(tab, 222)
    == ["Not yet told: In 1961, the tower burned", "No scene reveals it."]
  expect tab.count(css(".not-told")) == 1
  tab.type("Reveals", "burned")
  tab.press("down")
  tab.press("enter")
  expect notes_beside(tab, 222)[1] == "Only this scene itself reveals it."
  expect tab.count(css(".not-told")) == 1
  choose(tab, 111)
  enter(tab, "Reveals", "in 1961, the TOWER burned")
  expect notes_beside(tab, 222) == []
}

test "a fact can't be noted twice on one scene" {
  tab = open_tab("/")
  choose(tab, 111)
  enter(tab, "Reveals", "The town's bell is cracked")
  expect tab.texts(css("#line-111 .gloss")) == ["reveals the town’s bell is cracked"]
}

test "a click in the field offers the film's facts" {
  tab = open_tab("/")
  choose(tab, 222)
  tab.click("Relies on")
  expect tab.count(role(:option)) == 12
  tab.click(role(:option, "Col has come back"))
  expect notes_beside(tab, 222)[1] == "“Col at the gate” comes later, at 51:40."
}

test "pressing Enter twice adds just the one fact" {
  tab = open_tab("/")
  choose(tab, 222)
  enter(tab, "Reveals", "bronze is copper and tin")
  tab.press("enter")
  expect tab.texts(css("#line-222 .gloss")) == ["reveals bronze is copper and tin"]
}

test "taking a fact off the scene that reveals it brings notes to those that need it" {
  tab = open_tab("/")
  choose(tab, 124)
  tab.click(css(".chip-remove"))
  expect notes_beside(tab, 223) == ["Not yet told: the foundry is in debt", "No scene reveals it."]
}

test "a new fact isn't mistaken for an old one that has the same words in it" {
  tab = open_tab("/")
  choose(tab, 222)
  enter(tab, "Reveals", "the brothers speak")
  expect tab.texts(css("#line-222 .gloss")) == ["reveals the brothers speak"]
}

test "entering a fact a second time doesn't note another that has the same words in it" {
  tab = open_tab("/")
  choose(tab, 222)
  for _ in 0..2 { enter(tab, "Reveals", "the brothers speak") }
  expect tab.texts(css("#line-222 .gloss")) == ["reveals the brothers speak"]
}

test "a fact that's pasted with a no-break space in it is the one that viewers know" {
  tab = open_tab("/")
  choose(tab, 222)
  enter(tab, "Relies on", "the foundry is in\u{a0}debt")
  expect notes_beside(tab, 222) == []
  expect tab.texts(css("#line-222 .gloss")) == ["relies on the foundry is in debt"]
}

// Phrases made of so few words often contain each other. The first is blank.
fn phrases(most_words: Int) -> List<Text> {
  if most_words == 0 { return [" "] }
  shorter = phrases(most_words - 1)
  phrases(0) + shorter.flat_map(rest => ["we", "do", "go"].map(word => "{word} {rest}"))
}

test "Enter notes the words that were typed, and never any others" {
  set_time_limit(5m)
  tab = open_small_film(reveals: [1])
  choose_row(tab, 2)
  var dice = random.new(1), session = phrases(3).repeat(2), noted = List<Text>()
  dice.shuffle(edit session)
  for phrase in session {
    if not phrase.is_blank() { noted.push_unique(phrase.trim()) }
    enter(tab, "Relies on", phrase)
    expect chips(tab) == noted
  }
}

test "Enter in an empty field notes nothing, until the arrows have moved to a fact" {
  tab = open_tab("/")
  choose(tab, 222)
  tab.type("Reveals", "x")
  for key in ["backspace", "enter"] { tab.press(key) }
  tab.click("Relies on")
  tab.press("enter")
  expect facts_of(tab, 222) == [] and tab.is_disabled("Undo")
  for key in ["down", "down", "down", "down", "enter"] { tab.press(key) }
  expect facts_of(tab, 222) == ["relies on the foundry is in debt"]
}
