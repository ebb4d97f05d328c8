// Compares the page with a viewer who simply watches the film from the start.
import test_tabs { open_tab }
import ./testing/opening { open_film }
import ./testing/rushes { RoughScenes, rows_of }
import ./testing/viewer { check_cards, check_paper, choose_row }

with test_tabs

test "the notes and times are those that a first-time viewer would give" (scenes: RoughScenes) {
  set_time_limit(120s)
  rows = rows_of(scenes)
  tab = open_film(rows)
  check_paper(tab, rows)
  choose_row(tab, rows.size / 2)
  check_cards(tab, rows, rows.size / 2)
}

test "clicking and typing at random breaks nothing" {
  set_time_limit(120s)
  open_tab("/").run_random_steps(60)
}
