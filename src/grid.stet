// Names the places in town. Columns run from A in the west to J beside the river, and rows from 1
// in the north.

pub const columns = 10
pub const rows = 7
pub const spot_count = columns * rows

pub type Column = Int where 0 <= it < columns
pub type Row = Int where 0 <= it < rows
pub type SpotIndex = Int where 0 <= it < spot_count

pub data Spot { column: Column, row: Row }

pub const all_spots: List<Spot> =
  List.filled_by(spot_count, index => Spot { column: index % columns, row: index / columns })

pub fn Spot.index(self) -> SpotIndex { @row * columns + @column }

pub proof fn is_listed(spot: Spot) {
  claim all_spots[spot.index()] == spot

  prove all_spots[spot.index()].index() == spot.index()
}

pub proof fn is_listed_once(spot: Spot) { claim all_spots.count(each => each == spot) == 1 }

pub fn column_name(column: Column) -> Char { Char('A' + u8(column)) }

Spot is Shown {
  fn text(self) -> Text { "{column_name(@column)}{@row + 1}" }
}

// Reads a name such as "C3" or "c3".
pub fn Spot.parse(word: Str) -> Spot? {
  [letter, digit] = word.bytes else return none
  column = try Column.of(Int(letter.lower_ascii()) - Int('a'))
  Spot { column, row: try Row.of(Int(digit) - Int('1')) }
}

fn Spot.moved(self, east: Int, south: Int) -> Spot? {
  Spot { column: try Column.of(@column + east), row: try Row.of(@row + south) }
}

// The lots that share a side with this one.
pub fn Spot.neighbors(self) -> List<Spot> {
  claim every other: Spot {
    result.has(other) == ((other.column - @column).abs() + (other.row - @row).abs() == 1)
  }

  [@moved(1, 0), @moved(0, 1), @moved(0, -1), @moved(-1, 0)].filter_map(spot => spot)
}

pub fn Spot.is_by_river(self) -> Bool { @column == columns - 1 }

test "a spot's name reads back, in either case" (spot: Spot) {
  expect Spot.parse("{spot}") == spot and Spot.parse("{spot}".lower_ascii()) == spot
  expect all_spots[spot.index()] == spot
}

test "a name that's off the map is refused" {
  expect Spot.parse(each("", "A", "A0", "A8", "K1", "A11", "1A", "é")) is none
}

expect Spot { column: 0, row: 0 }.neighbors().map(spot => "{spot}") == ["B1", "A2"]
