import ./edits
import ./film { Film }
import ./outlines { sketched }
import ./scene { running_time }

fn listed(kept: Film, paper: Film) -> List<Text> {
  (was, now) = (playing(kept.scenes()), playing(paper.scenes()))
  lines(between(was, now), running_time(was), running_time(now))
}

test "headings and lifted scenes make no difference" {
  var paper = sketched("Xa|,bDC")
  edits.set_detail(edit paper, 3, :length(1))
  expect listed(sketched("abCDY"), paper) == ["No changes"]
  expect listed(sketched(""), sketched("A")) == ["No changes"]
}

test "Out lines come first, and the rest follow the paper, with a scene's Moved before its Length" {
  var paper = sketched("fdEbcg")
  edits.set_detail(edit paper, 4, :length(250))
  edits.set_detail(edit paper, 2, :length(60))
  edits.set_detail(edit paper, 5, :length(1))
  expect listed(sketched("ebcadG"), paper) == [
    "Out: “e”, was at 0:00, −5:00",
    "Out: “a”, was at 10:00, −1:00",
    "In: “f”, at 0:00, +6:00",
    "Moved: “d”, from 11:00 to 6:00",
    "Length: “d”, 4:00 to 4:10, +0:10",
    "Length: “b”, 2:00 to 1:00, −1:00",
    "In: “g”, at 14:10, +7:00",
    "Total: 15:00 to 21:10, +6:10",
  ]
}

test "as few scenes are moved as can be, and those that came first stay" {
  (paper, moved) =
    each(("bcda", "a"), ("dabc", "d"), ("badc", "bd"), ("cdab", "cd"), ("dcba", "dcb"))
  changes = between(sketched("abcd").scenes(), sketched(paper).scenes())
  expect changes.map(change => change.title).join("") == moved
}

test "zero has no sign, and a scene without a title is named as it is on the paper" {
  var kept = sketched("a"), paper = sketched("b")
  edits.set_detail(edit kept, 1, :length(0))
  edits.set_detail(edit paper, 2, :length(0))
  edits.retitle(edit paper, 2, " ")
  expect listed(kept, paper) == [
    "Out: “a”, was at 0:00, 0:00",
    "In: “Untitled scene”, at 0:00, 0:00",
    "Total: 0:00 to 0:00, 0:00",
  ]
}
