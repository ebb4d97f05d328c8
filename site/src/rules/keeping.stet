// Keeping cuts, and renaming and removing them.
import unicode
import ./cut { Cut, kept_acts }
import ./film { Film }
import ./meaning { has_distinct_ids, has_distinct_kept_ids }
import ./sharing

pub type Refusal = blank | taken(by: Text)

// Why a cut can't have this name, beside these others.
pub fn refusal(others: [Cut], name: Str) -> Refusal? {
  wanted = unicode.name_key(name)
  if wanted.is_empty() { return Refusal.blank }
  holder = try others.first_where(other => unicode.name_key(other.name) == wanted)
  Refusal.taken(holder.name)
}

// Keeps the paper as the newest cut, unless the name is refused.
pub fn keep(edit film: Film, name: Str) {
  claim film == Film { ..old film, cuts: film.cuts }
  claim if refusal(old film.cuts, name) is none {
    film.cuts.last() is some(newest)
      and film.cuts == old film.cuts + [newest]
      and newest.acts == kept_acts(film.acts)
      and (not has_distinct_ids(film) or has_distinct_kept_ids(newest.acts))
  } else {
    film.cuts == old film.cuts
  }

  if refusal(film.cuts, name) is not none { return }
  var id = 1
  while film.cuts.any(other => other.id == id) { id += 1 }
  film.cuts.push(Cut { id, name: unicode.trim(name), acts: kept_acts(film.acts) })
}

pub fn all_but(cuts: [Cut], chosen: Cut) -> List<Cut> {
  cuts.filter(other => not other.is_same_as(chosen))
}

pub fn rename(edit film: Film, chosen: Cut, name: Str) {
  claim film == Film { ..old film, cuts: film.cuts } and film.cuts.size == old film.cuts.size
  claim every at, was in old film.cuts {
    film.cuts[at].is_same_as(was) and (was.is_same_as(chosen) or film.cuts[at] == was)
  }

  if refusal(all_but(film.cuts, chosen), name) is not none { return }
  at = film.cuts.find_where(other => other.is_same_as(chosen)) else return
  film.cuts[at].name = unicode.trim(name)
}

pub fn remove(edit film: Film, chosen: Cut) {
  claim film == Film { ..old film, cuts: all_but(old film.cuts, chosen), deleted: film.deleted }

  film.cuts = all_but(film.cuts, chosen)
  sharing.set_aside(edit film, copy film.deleted)
}
