fn distance(from: Tile, place: Place, aisle: Aisle) -> Int {
  next = next_tile(from, place, aisle) else return 0
  1 + distance(next, place, aisle)
}

test "the back aisle is the longer way across the floor" {
  expect distance(Place.packing.tile(), :shelf, :main) == 8
  expect distance(Place.packing.tile(), :shelf, :back) == 12
  expect distance(Place.shelf.tile(), :dock, :main) == 10
  expect distance(Place.shelf.tile(), :dock, :back) == 14
}

test "a trip that stays on one side needs neither aisle" {
  expect distance(Place.packing.tile(), :dock, each(Aisle.all)) == 2
}

test "every way goes a tile at a time, keeps to its aisle and arrives" (
  place: Place,
  aisle: Aisle,
) {
  for start in tiles() {
    var here = start
    while next_tile(here, place, aisle) is some(next) {
      expect tiles().has(next)
      expect (next.x - here.x).abs() + (next.y - here.y).abs() == 1
      if [here.x, next.x].sorted() == [4, 5] { expect next.y == aisle.y }
      here = next
    }

    expect here == place.tile()
  }
}
