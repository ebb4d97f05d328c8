import ./edits
import ./outlines { sketch_of, sketched }
import ./saving

// The paper is `now`, and its one cut is `kept`. Headings at the same place are the same part.
fn recut(kept: Str, now: Str) -> Film {
  var outline = sketched(kept)
  keeping.keep(edit outline, "Kept")
  words = sharing.all_words(outline)
  outline.acts = sketched(now).acts
  sharing.set_aside(edit outline, words)
  outline
}

fn gone_back_to(take outline: Film, at: Int) -> Film {
  go_back(edit outline, copy outline.cuts[at])
  outline
}

test "parts that the cut doesn't have stay, lifted and in order, at the end of what they're in" {
  (kept, now, expected) = each(
    ("aB,c", "cb,A", "aB,c"),
    ("ab,c|d", "c", "ab,c|d"),
    ("ab,c", "yaXb,zc", "abYX,cZ"),
    ("ab|c", "b,yax,|c", "ab,YX,|c"),
    ("ab", "b|y,ax|z", "ab|Y,X|Z"),
    ("", "ba", "BA"),
  )
  outline = recut(kept, now)
  after = gone_back_to(outline, 0)
  expect sketch_of(after) == expected and after.deleted == []
  expect not is_on_paper(outline, outline.cuts[0]) and is_on_paper(after, outline.cuts[0])
  expect saving.parse(saving.write(after)) == after
}

test "a new scene stays in its sequence, wherever that goes, even if it's in a new act" {
  var outline = recut("a,b", "xa,b|y")
  moved = outline.acts[0].sequences.remove(0)
  outline.acts[1].sequences.push(moved)
  expect sketch_of(outline) == "b|y,xa" and sketch_of(gone_back_to(outline, 0)) == "aX,b|Y"
}

test "a cut is on the paper just when going back changes nothing" {
  (now, is_on) = each(
    ("aB,c", true),
    ("aBX,c,Y|Z", true),
    ("aXB,c", false),
    ("aBx,c", false),
    ("aB,c|x", false),
    ("a,Bc", false),
    ("a,c", false),
    ("aB", false),
    ("ab,c", false),
  )
  outline = recut("aB,c", now)
  expect is_on_paper(outline, outline.cuts[0]) == is_on
  expect (gone_back_to(outline, 0) == outline) == is_on
}

test "even a lifted scene's length counts" {
  var outline = recut("aB", "aB")
  edits.set_detail(edit outline, 2, :length(1))
  expect gone_back_to(outline, 0).acts == sketched("aB").acts
}

test "the order of lifts counts and comes back, though their numbers don't count" {
  var outline = sketched("abc")
  for id in [2, 1] { lifting.lift(edit outline, id) }
  keeping.keep(edit outline, "Kept")
  for (id, is_on) in [(2, false), (1, true)] {
    lifting.restore(edit outline, id)
    lifting.lift(edit outline, id)
    expect is_on_paper(outline, outline.cuts[0]) == is_on
    expect sketch_of(lifting.after_restore(gone_back_to(outline, 0), 101)) == "aBc"
  }
}

test "new scenes count as lifted after the cut's own, however high the numbers are" {
  number = each(0, 1, 1 << 55, 1 << 56)
  var outline = recut("Ab", "wxyzab")
  outline.cuts[0].acts[0].sequences[0].scenes[0].lift_number = number
  for id in [26, 24] { lifting.lift(edit outline, id) }
  outline = gone_back_to(outline, 0)
  lifting.lift(edit outline, 2)
  expect sketch_of(outline) == "ABWXYZ"
  for expected in ["AbWXYZ", "AbwXyZ", "AbwxyZ", "Abwxyz", "abwxyz"] {
    lifting.restore(edit outline, 101)
    expect sketch_of(outline) == expected
  }
}

test "the paper is kept first, under the first name that's free, unless a cut is on it" {
  var outline = recut("abc", "abc")
  keeping.keep(edit outline, "before going BACK 2")
  for id in [1, 2] {
    lifting.lift(edit outline, id)
    outline = gone_back_to(outline, 0)
  }

  outline = gone_back_to(gone_back_to(outline, 2), 3)
  expect outline.cuts[2..].map(kept => kept.name) == ["Before going back", "Before going back 3"]
  expect sketch_of(outline) == "aBc"
}
