// How the other parts' places shift when one is cut away. This is only for proofs.
import ./film { Film, Place }
import ./meaning { all_but, found_at, has_distinct_ids, id_at, is_above, is_within, written_at }

// Where the part at `place` is, once the one at `gap` has been cut away.
pub spec fn closed_up(place: Place, gap: Place) -> Place {
  match (gap, place) {
    (:act(a), :act(b)) if b > a => :act(b - 1)
    (:act(a), :sequence(b, r)) if b > a => :sequence(b - 1, r)
    (:act(a), :scene(b, r, t)) if b > a => :scene(b - 1, r, t)
    (:sequence(a, q), :sequence(b, r)) if b == a and r > q => :sequence(b, r - 1)
    (:sequence(a, q), :scene(b, r, t)) if b == a and r > q => :scene(b, r - 1, t)
    (:scene(a, q, s), :scene(b, r, t)) if b == a and r == q and t > s => :scene(b, r, t - 1)
    else => place
  }
}

// Where a part that's inside a moved one is, once that has gone to `to`.
pub spec fn carried(place: Place, to: Place) -> Place {
  match (to, place) {
    (:act(a), :sequence(_, r)) => :sequence(a, r)
    (:act(a), :scene(_, r, t)) => :scene(a, r, t)
    (:sequence(a, q), :scene(_, _, t)) => :scene(a, q, t)
    else => to
  }
}

pub proof fn the_rest_close_up(film: Film, gap: Place, place: Place) {
  require found_at(film, gap) is not none
  claim is_within(place, gap)
    or written_at(all_but(film, gap), closed_up(place, gap)) == written_at(film, place)
}

// Where the part at `place` was, before the one at `gap` was cut away.
pub spec fn opened_up(film: Film, place: Place, gap: Place) -> Place {
  require found_at(film, gap) is not none and found_at(all_but(film, gap), place) is not none
  claim not is_within(result, gap) and closed_up(result, gap) == place

  match (gap, place) {
    (:act(a), :act(b)) if b >= a => :act(b + 1)
    (:act(a), :sequence(b, r)) if b >= a => :sequence(b + 1, r)
    (:act(a), :scene(b, r, t)) if b >= a => :scene(b + 1, r, t)
    (:sequence(a, q), :sequence(b, r)) if b == a and r >= q => :sequence(b, r + 1)
    (:sequence(a, q), :scene(b, r, t)) if b == a and r >= q => :scene(b, r + 1, t)
    (:scene(a, q, s), :scene(b, r, t)) if b == a and r == q and t >= s => :scene(b, r, t + 1)
    else => place
  }
}

pub proof fn cutting_keeps_ids_distinct(film: Film, gap: Place) {
  require found_at(film, gap) is not none
  claim if has_distinct_ids(film) { has_distinct_ids(all_but(film, gap)) }

  prove every place: Place {
    if found_at(all_but(film, gap), place) is not none {
      id_at(all_but(film, gap), place) == id_at(film, opened_up(film, place, gap))
    }
  }
}

pub spec fn is_move(was: Film, now: Film, from: Place, to: Place) -> Bool {
  found_at(was, from) is not none
    and found_at(now, to) == found_at(was, from)
    and all_but(now, to) == all_but(was, from)
}

// Where the part at `place` was before a move.
pub spec fn origin(was: Film, from: Place, to: Place, place: Place) -> Place {
  if is_within(place, to) { return carried(place, from) }
  among_rest = closed_up(place, to)
  if found_at(was, from) is none or found_at(all_but(was, from), among_rest) is none {
    return place
  }

  opened_up(was, among_rest, from)
}

pub proof fn came_from_its_origin(was: Film, now: Film, from: Place, to: Place, place: Place) {
  require is_move(was, now, from, to) and found_at(now, place) is not none

  spec source = origin(was, from, to, place)
  claim written_at(was, source) == written_at(now, place)
  claim is_within(source, from) == is_within(place, to)
  claim if is_within(place, to) {
    carried(source, to) == place
  } else {
    closed_up(source, from) == closed_up(place, to)
  }

  the_rest_close_up(now, to, place)
  the_rest_close_up(was, from, source)
}

pub proof fn closing_up_keeps_order(one: Place, other: Place, gap: Place) {
  claim if not is_within(one, gap) and not is_within(other, gap) {
    is_above(closed_up(one, gap), closed_up(other, gap)) == is_above(one, other)
      and (closed_up(one, gap) == closed_up(other, gap)) == (one == other)
  }
}

pub proof fn moving_keeps_ids_distinct(was: Film, now: Film, from: Place, to: Place) {
  require is_move(was, now, from, to)
  claim if has_distinct_ids(was) { has_distinct_ids(now) }

  prove every one: Place {
    every other: Place {
      if has_distinct_ids(was)
          and id_at(now, one) is not none
          and id_at(now, one) == id_at(now, other) {
        one == other
      }
    }
  } by {
    came_from_its_origin(was, now, from, to, one)
    came_from_its_origin(was, now, from, to, other)
    prove id_at(was, origin(was, from, to, one)) == id_at(was, origin(was, from, to, other))
    closing_up_keeps_order(one, other, to)
  }
}
