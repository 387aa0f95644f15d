// The trench's grid. x runs from west to east, and y from north to south.

pub const width = 22
pub const height = 14
pub const area = width * height

pub data Square { x: Easting, y: Southing }
type Easting = Size where it < width
type Southing = Size where it < height

pub table Direction | dx: Int | dy: Int {
  north             | 0       | -1
  east              | 1       | 0
  south             | 0       | 1
  west              | -1      | 0
}

pub fn Direction.clockwise(self) -> Direction { Direction.all[(Int(self) + 1) % 4] }

pub fn Direction.counterclockwise(self) -> Direction { Direction.all[(Int(self) + 3) % 4] }

// Returns none outside the trench.
pub fn Square.at(x: Int, y: Int) -> Square? {
  Square { x: try Easting.of(x), y: try Southing.of(y) }
}

// In reading order, which is also the order of `index`.
pub const all_squares: List<Square> =
  List.filled_by(area, i => Square { x: i % width, y: i / width })

pub fn Square.index(self) -> Size { @y * width + @x }

pub proof fn every_square_is_listed() {
  claim all_squares.size == area
  claim every square: Square { all_squares[square.index()] == square }
  claim every i, square in all_squares { square.index() == i }
}

pub fn Square.next(self, direction: Direction) -> Square? {
  Square.at(@x + direction.dx, @y + direction.dy)
}

// The number of steps that it takes to walk there.
pub fn Square.distance_to(self, other: Square) -> Int {
  (@x - other.x).abs() + (@y - other.y).abs()
}

expect all_squares.map(square => square.index()) == List.filled_by(area, i => i)
expect Square { x: 0, y: 0 }.next(:west) is none
expect Square { x: 0, y: 0 }.next(:south) == Square { x: 0, y: 1 }
