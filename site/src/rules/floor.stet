// The warehouse floor, and how to get across it.
import json { Json }

// Each character that isn't a space is a tile that the robot can stand on.
const plan: List<Text> = [
  ".........",
  ".       .",
  "P.......S",
  ".        ",
  "D        ",
]

// A barrier stands between this column and the next.
pub const barrier_column = 4

pub data Tile { x: Int, y: Int }

pub table Place | label: Str  | x: Int | y: Int {
  dock          | "the dock"  | 0      | 4
  packing       | "packing"   | 0      | 2
  shelf         | "the shelf" | 8      | 2
}

pub table Aisle | label: Str   | y: Int {
  main          | "main aisle" | 2
  back          | "back aisle" | 0
}

pub Place is Json
pub Aisle is Json

pub fn Place.tile(self) -> Tile { Tile { x: @x, y: @y } }

pub fn tiles() -> List<Tile> {
  var found = List<Tile>()
  for y, row in plan {
    for x, mark in row.bytes {
      if mark != ' ' { found.push(Tile { x, y }) }
    }
  }

  found
}

// Returns the aisle whose barrier stands between two neighboring tiles, if there is one.
pub fn aisle_crossed(from: Tile, to: Tile) -> Aisle? {
  if from.y != to.y or min(from.x, to.x) != barrier_column { return none }
  Aisle.all.first_where(aisle => aisle.y == from.y)
}

// Returns the next tile on the way to a place, or none if the robot is there. The way crosses the
// floor only by the given aisle, and takes no notice of barriers, which the robot has yet to meet.
pub fn next_tile(from: Tile, place: Place, aisle: Aisle) -> Tile? {
  claim if result is some(next) { (next.x - from.x).abs() + (next.y - from.y).abs() == 1 }

  try signposts.get((place, aisle, from))
}

const signposts = place_signposts()

// Walks outward from each place, and leaves a sign on each tile that points back.
fn place_signposts() -> Map<(Place, Aisle, Tile), Tile> {
  var signs = Map<(Place, Aisle, Tile), Tile>()
  for place in Place.all {
    for aisle in Aisle.all {
      var frontier: List<Tile> = [place.tile()]
      while frontier.pop() is some(tile) {
        for next in neighbors(tile, aisle) {
          if next == place.tile() or signs.has((place, aisle, next)) { continue }
          signs[(place, aisle, next)] = tile
          frontier.insert(0, next)
        }
      }
    }
  }

  signs
}

fn neighbors(tile: Tile, aisle: Aisle) -> List<Tile> {
  tiles().filter(other => {
    is_adjacent = (other.x - tile.x).abs() + (other.y - tile.y).abs() == 1
    is_adjacent and (aisle_crossed(tile, other) else aisle) == aisle
  })
}

// Returns the tiles on the way to a place, from the first to the place's own.
pub fn route(from: Tile, place: Place, aisle: Aisle) -> List<Tile> {
  next = next_tile(from, place, aisle) else return [from]
  [from] + route(next, place, aisle)
}
