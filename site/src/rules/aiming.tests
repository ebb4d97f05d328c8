import ./contents { lines }
import ./moves
import ./outlines { sketched }

test "a part lands on the very line where it's held" {
  outline = sketched(each("ab,,C|d|ef,g", "a", "|"))
  for held in lines(outline) {
    rows = lines(outline.without(held.place)).map(line => Row { level: line.level(), height: 10.0 })
    places = moves.destinations(outline, held.place)
    expect gaps(held.level(), rows).size == places.size
    for index, place in places {
      var moved = copy outline
      expect moves.move(edit moved, held.place, place)
      row = lines(moved).find_where(line => line.id == held.id) else panic("the part has gone")
      expect nearest_gap(held.level(), rows, F64(row * 10 - 4)) == index
      expect nearest_gap(held.level(), rows, F64(row * 10 + 4)) == index
    }
  }
}
